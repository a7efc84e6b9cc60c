// The takes that the director hasn't judged, with those that hold up a line first.
import ../../src/account
import ../../src/judging { Pile }
import ./shell { Shell }
import ./take_card { movement, TakeCardView }

view ReviewScreen() at "/review" in Shell {
  live me = await Server.account.me()
  live queue = await Server.judging.queue()
  live may_judge = @me.rights.has(:judge)
  live moves = movement([@queue.needed.cards.map(it => it.id), @queue.spare.cards.map(it => it.id)])

  <title>"Review"</title>
  <main class="flow">
    <header>
      <hgroup>
        <h1>"Review"</h1>
        <p>
          if @may_judge {
            "Lines are waiting for your verdict on these takes."
          } else {
            "Lines are waiting for the director's verdict on these takes."
          }
        </p>
      </hgroup>
    </header>
    if @queue.needed.total == 0 { <p class="empty">"No line is waiting for a verdict."</p> }
    <PileView
      label="Needed takes"
      pile={@queue.needed}
      may_judge={@may_judge}
      has_just_moved={@moves.is_recent}
    />
    if @queue.spare.total > 0 {
      <section>
        <hgroup>
          <h2>"Spare takes"</h2><p>"These aren't fully judged, but no line is waiting for them."</p>
        </hgroup>
        <PileView
          label="Spare takes"
          pile={@queue.spare}
          may_judge={@may_judge}
          has_just_moved={@moves.is_recent}
        />
      </section>
    }
  </main>
}

view PileView(label: Str, pile: Pile, may_judge: Bool, has_just_moved: Bool) {
  <ul class="cards" aria-label={label}>
    for card in pile.cards {
      <TakeCardView card={card} may_judge={may_judge} has_just_moved={has_just_moved}/>
    }
  </ul>
  if pile.total > pile.cards.size {
    <p class="muted">"These are the oldest {pile.cards.size} of {pile.total}."</p>
  }
}
