// The history, as the crew reads it.
import server/backend { User }
import ./account { Byline }
import ./film { ReleaseChange, SignOutChange, Step }
import ./state { State }

// A step of a release or of a sign-out, and who took it.
pub data ShownStep { step: Step, byline: Byline }

pub data Wordings { before: Text, after: Text }

pub data Entry {
  key id: Text,
  byline: Byline,
  what: Text,
  release: ReleaseChange?,
  sign_out: SignOutChange?,
  wordings: Wordings?,
}

// `next` is what to pass as `before` for the following page, if there is one.
pub data EntryPage { entries: List<Entry>, next: Text? }

const page_size = 50

export query newest(user: User, db: State, before: Text?) -> EntryPage {
  newest_first = db.film_to_read(user).history.all().reversed()
  page = newest_first.page(before else "", page_size, (id, event) => Entry {
    id,
    byline: account.byline(db, event.stamp),
    what: event.what,
    release: event.release,
    sign_out: event.sign_out,
    wordings: event.rewording.map(it => Wordings {
      before: state.secret(user, it.before),
      after: state.secret(user, it.after),
    }),
  })

  EntryPage { entries: page.items, next: page.next }
}
