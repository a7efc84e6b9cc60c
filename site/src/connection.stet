// Whether an actor's screen can be relied on.
import notices { Notice, Notices }
import tab
import ../../src/board
import ../../src/own_part { OwnPart }

fn is_about_outage(notice: Notice) -> Bool { notice.kind is :out_of_date | :saved_but_out_of_date }

pub helper freshness(shown: OwnPart?) {
  // The browser knows at once if it has no network, but only the server can say that it's back.
  var has_been_offline = false
  pub live is_in_doubt = not tab.online or @has_been_offline or notices.all.any(is_about_outage)

  task confirm {
    restart on tab.online, shown

    if not tab.online { @has_been_offline = true }
    while tab.online and @has_been_offline {
      is_current = (await Server.board.home() == :own(shown)) catch _ { false }
      if is_current { @has_been_offline = false } else { await sleep(2s) }
    }
  }
}

// Stet's notice of an outage, with no Dismiss. Once it's dismissed, `freshness` can't tell that the
// outage goes on, so this is on all of an actor's screens.
pub view OutageNotice() {
  <Notices status class="outage">
    view show(notice) {
      if is_about_outage(notice) {
        <p class="alert warning">
          {notice.text}
          for offer in notice.choices if offer.choice != :dismiss key offer.choice {
            <notices.Button notice={notice} choice={offer.choice}>{offer.label}</notices.Button>
          }
        </p>
      }
    }
  </Notices>
}
