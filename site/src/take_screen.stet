// One take, beside the words of the lines that it covers.
import ../../src/account
import ../../src/lines
import ../../src/take_cards { TakeCard }
import ./script_table { ScriptTable }
import ./shell { Shell }
import ./take_card { TakeCardView }

view TakeScreen(id: Text) at "/takes/{id}" in Shell {
  live me = await Server.account.me()
  live card = await Server.take_cards.one(id)

  <title>"Take {@card.name}"</title>
  <main class="flow narrow">
    <header>
      <hgroup>
        <h1>"Take {@card.name}"</h1>
        <p>"Shot {@card.details.shot}, take {@card.details.number}"</p>
      </hgroup>
      <a class="button" href="/scenes/{@card.scene_id}">"Open the scene"</a>
    </header>
    <ul class="cards single">
      <TakeCardView card={@card} may_judge={@me.rights.has(:judge)} has_just_moved={false}/>
    </ul>
    <ItsLines card={@card}/>
  </main>
}

view ItsLines(card: TakeCard) {
  live script = Server.lines.of_scene(card.scene_id)
  live covered = (@script else []).filter(line => card.details.line_ids.has(line.id))

  if not @covered.is_empty() {
    <h2>"How its lines stand, from all their takes"</h2>
    <ScriptTable script={@covered}/>
  }
}
