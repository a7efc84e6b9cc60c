// One take, with its verdicts and its copies.
import calls
import icons { Icon }
import widgets/dialog
import widgets/menus
import widgets/relative_time { RelativeTime }
import ../../share/tracks { Track }
import ../../src/take_cards { TakeCard }
import ../../src/takes { ListedTake }
import ./copy_controls { CopiesRow }
import ./take_forms { start_correcting }
import ./verdicts { TrackRow }

// Says whether a screen's lists of takes have only just changed. A finger that was on its way to
// one take may then land on another, and Stet only drops such a press if it's a mouse's.
pub helper movement(lists: List<List<Text>>) {
  var settled = lists
  pub live is_recent = @settled != lists

  task settle {
    restart on lists

    await sleep(1s)
    @settled = lists
  }
}

pub view TakeCardView(card: TakeCard, may_judge: Bool, has_just_moved: Bool) {
  <li class="card stack take" aria-label="Take {card.name}">
    <div class="card-head">
      <a class="slate" href="/takes/{card.id}">{card.name}</a>
      <div><h3 class="sentence">{card.lines}</h3><small class="muted">{card.speakers}</small></div>
      <TakeMenu card={card}/>
    </div>
    if not card.details.note.is_blank() { <p class="note">{card.details.note}</p> }
    for track in Track.all {
      <TrackRow card={card} track={track} may_judge={may_judge} has_just_moved={has_just_moved}/>
    }
    <CopiesRow card={card}/>
    <small class="muted">
      "Logged by {card.logged.name}, "
      <RelativeTime at={card.logged.at} is_past={true}/>
    </small>
  </li>
}

view TakeMenu(card: TakeCard) {
  live decision = calls.deciding_on(ListedTake { id: card.id, details: card.details })

  fn delete() {
    if await dialog.confirm("Delete take {card.name}?", accept: "Delete", is_destructive: true) {
      await Server.takes.delete(@decision.seen)
    }
  }

  <menus.Menu class="ghost icon small" aria-label="Change take {card.name}">
    view label() { <Icon name={icons.ellipsis}/> }
    <menus.MenuItem on.click={start_correcting(card)}>"Correct the take"</menus.MenuItem>
    if card.picture is none and card.sound is none {
      <menus.MenuItem on.click={await delete()}>"Delete the take"</menus.MenuItem>
    }
  </menus.Menu>
}
