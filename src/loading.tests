// A page whose connection stalls while it's loading. A server only draws a screen in its document
// in a release, or under `stet test --browser src/loading.tests`, so only that runs all of these.
import test_server
import test_tabs { browser_only }
import server/scenarios { becomes_true, wait }
import ./main { play }
import ./on_set { released_two_hander }
import ./week { Week }

with scenarios, test_tabs

test "a phone that gets only the document isn't told that its actor can go" {
  browser_only()
  play(() => {
    (shoot, _) = released_two_hander()
    document = shoot.account_of("ngozi", shoot.ngozi).get("/")
    expect not document.contains("clear to go home") and document.contains("can't check")
  })
}

test "a phone that gets only the scripts can't check, until its connection returns" {
  play(() => {
    (shoot, take_id) = released_two_hander()
    phone = shoot.account_of("ngozi", shoot.ngozi).open_tab("/account")
    phone.set_network(:lost_request(test_server.every_time), only: "/_calls/")
    phone.visit("/")
    shoot.judge(take_id, :sound, :rejected)
    wait(1m)
    expect not phone.screen().contains("clear to go") and phone.screen().contains("can't check")
    phone.set_network(:ok)
    expect becomes_true(15s, () => phone.is_visible("Please don't leave yet"))
  })
}

test "no document has anything of the film, which it couldn't keep up to date" {
  browser_only()
  play(() => {
    week = Week()
    shoot = week.shoot
    shoot.sign(shoot.emeka)
    shoot.sign_out(shoot.ngozi)
    var visits = shoot.crew_screens().map(path => (shoot.unit.producer, path))
    for i, actor_id in [shoot.ngozi, shoot.emeka, week.bisi] {
      visits.push((shoot.account_of("actor{i}", actor_id), "/"))
    }

    for (person, path) in visits {
      document = person.get(path)
      for words in ["Ngozi", "Emeka", "Bisi", "January", "2027-01", "4/1/1"] {
        expect not document.contains(words)
      }

      expect document.contains("can't check")
    }
  })
}
