// Whether a screen can be relied on.
import notices { Notice, Notices }
import router
import tab
import ../../src/account
import ../../src/board { Home }

// Replies that this build can't read are an error, and any other outage is a status. A form's error
// is about its own save, and stays in that form.
fn is_about_outage(notice: Notice) -> Bool {
  notice.kind is :out_of_date | :saved_but_out_of_date
    or (notice.is_page_out_of_date and notice.form is none)
}

// Whether the server is answering, and still gives this first screen if there is one.
fn is_confirmed(shown: Home?) -> Bool {
  if shown is some(home) {
    return (await Server.board.home() == home) catch _ { false }
  }

  _ = await Server.account.me() catch _ { return false }
  true
}

pub helper freshness(shown: Home?) {
  // The browser knows at once if it has no network, but only the server can say that it's back.
  // Back and Forward may draw a screen's last results, so an answer needs confirming after those
  // too.
  var is_unconfirmed = shown is not none and router.arrival is :back_forward
  pub live is_in_doubt = not tab.online or @is_unconfirmed or notices.all.any(is_about_outage)

  task confirm {
    restart on tab.online, shown

    if not tab.online { @is_unconfirmed = true }
    while tab.online and @is_unconfirmed {
      if await is_confirmed(shown) { @is_unconfirmed = false } else { await sleep(2s) }
    }
  }
}

// This draws Stet's notice of an outage too, with no Dismiss. Once that's dismissed, `freshness`
// can't tell that the outage goes on, so this is on everyone's screens, and in each form's dialog.
pub view OutageWarning() {
  live check = freshness(none)

  if @check.is_in_doubt {
    <div class="alert warning outage">
      <p role="alert">
        <b>"This screen may be out of date."</b> " We can't check who can go home."
      </p>
      <OutageNotices is_status={true}/>
      <OutageNotices is_status={false}/>
    </div>
  }
}

view OutageNotices(is_status: Bool) {
  <Notices status={is_status}>
    view show(notice) {
      if is_about_outage(notice) {
        <p>
          {notice.text}
          for offer in notice.choices if offer.choice != :dismiss key offer.choice {
            <notices.Button notice={notice} choice={offer.choice}>{offer.label}</notices.Button>
          }
        </p>
      }
    }
  </Notices>
}
