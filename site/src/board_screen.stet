// The first screen, which lists the cast.
import icons { Icon }
import ./cast_forms { NewActorDialog }
import ./shell { Shell }
import ../../src/account
import ../../src/cast

view BoardScreen() at "/" in Shell {
  live me = await Server.account.me()
  live actors = await Server.cast.list()
  var is_adding = false

  <title>"Cast"</title>
  <main class="flow">
    <header>
      <h1>"Cast"</h1>
      if @me.rights.has(:plan) {
        <button on.click={@is_adding = true}><Icon name={icons.plus}/>"Add an actor"</button>
      }
    </header>
    <ul class="list">
      for actor in @actors { <li>{actor.details.name}</li> }
    </ul>
  </main>
  if @is_adding { <NewActorDialog on.close={@is_adding = false}/> }
}
