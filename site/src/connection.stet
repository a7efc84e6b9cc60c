// Whether a screen can be relied on.
import notices { Notice, Notices }
import router
import tab
import ../../src/account
import ../../src/board { Home }

// Replies that this build can't read are an error, and any other outage is a status. A form's error
// is about its own save, and stays in that form.
fn is_about_outage(notice: Notice) -> Bool {
  notice.kind is :out_of_date | :saved_but_out_of_date
    or (notice.is_page_out_of_date and notice.form is none)
}

// The browser knows at once if it has no network, but only the server can say that it's back. So
// each helper below stays in doubt after that, until the server has answered its own question.
live is_cut_off = not tab.online or notices.all.any(is_about_outage)

// ## An actor's answer

fn is_still_true(shown: Home) -> Bool {
  (await Server.board.home() == shown) catch _ { false }
}

pub helper answer_check(shown: Home) {
  // Back and Forward may draw a screen's last results, so an answer needs confirming after those
  // too.
  var is_unconfirmed = router.arrival is :back_forward
  pub live is_in_doubt = @is_cut_off or @is_unconfirmed

  task confirm {
    restart on tab.online, shown

    if not tab.online { @is_unconfirmed = true }
    while tab.online and @is_unconfirmed {
      if await is_still_true(shown) { @is_unconfirmed = false } else { await sleep(2s) }
    }
  }
}

// ## The warning on every screen

fn is_server_answering() -> Bool {
  _ = await Server.account.me() catch _ { return false }
  true
}

helper connection_check() {
  var is_unconfirmed = false
  pub live is_in_doubt = @is_cut_off or @is_unconfirmed

  task confirm {
    restart on tab.online

    if not tab.online { @is_unconfirmed = true }
    while tab.online and @is_unconfirmed {
      if await is_server_answering() { @is_unconfirmed = false } else { await sleep(2s) }
    }
  }
}

// This draws Stet's notice of an outage too, with no Dismiss. Once that's dismissed, `is_cut_off`
// can't tell that the outage goes on, so this is on everyone's screens, and in each form's dialog.
// Its styles are in style.css.
pub view OutageWarning() {
  live check = connection_check()

  if @check.is_in_doubt {
    <div class="alert warning outage">
      <p role="alert">
        <b>"This screen may be out of date."</b> " We can't check who can go home."
      </p>

      // One of these is given the statuses, and the other the errors.
      <Notices status show={OutageNotice}/>
      <Notices show={OutageNotice}/>
    </div>
  }
}

view OutageNotice(notice: Notice) {
  if is_about_outage(notice) {
    <p>
      {notice.text}
      for offer in notice.choices if offer.choice != :dismiss key offer.choice {
        <notices.Button notice={notice} choice={offer.choice}>{offer.label}</notices.Button>
      }
    </p>
  }
}
