// Screens that can't be brought up to date.
import test_tabs { BrowserTab, css }
import server/scenarios { becomes_true, wait }
import ./main { play }
import ./on_set { Shoot, two_hander }

with scenarios, test_tabs

// Both actors are released. Returns the take that their releases rest on too.
fn wrapped() -> (Shoot, Text) {
  (shoot, take_id) = two_hander()
  shoot.accept(take_id)
  for actor_id in [shoot.ngozi, shoot.emeka] { shoot.sign(actor_id) }
  (shoot, take_id)
}

fn dismiss_notices(tab: BrowserTab) {
  while tab.is_visible("Dismiss") { tab.click("Dismiss") }
}

fn has_warning(tab: BrowserTab) -> Bool { tab.screen().contains("This screen may be out of date.") }

test "the producer's screens keep a warning in view while they're offline" {
  set_time_limit(2m)
  play(() => {
    (shoot, take_id) = wrapped()
    sheet = shoot.unit.producer.open_tab("/cast/{shoot.emeka}")
    board = shoot.unit.producer.open_tab("/", browser: "tablet")
    for tab in [sheet, board] {
      tab.resize(360, 640)
      expect not has_warning(tab)
      tab.set_network(:offline)
    }

    shoot.judge(take_id, :sound, :rejected)
    wait(1m)
    for tab in [sheet, board] {
      dismiss_notices(tab)
      expect has_warning(tab)
      tab.scroll_by(css("h1"), 0.0, 10_000.0)
      (warning, bar) = (tab.bounding_box(css(".outage")), tab.bounding_box(css(".shell > header")))
      expect tab.bounding_box(css("h1")).y < 0.0
      expect bar.y + bar.height <= warning.y and warning.y + warning.height < 320.0
      expect not tab.overflows_horizontally(css("html"))
    }

    expect sheet.is_visible("Emeka is clear to wrap") and board.is_visible("Clear to go home")
    for tab in [sheet, board] {
      tab.set_network(:ok)
      expect becomes_true(10s, () => not has_warning(tab))
      expect tab.has_text(css("main"), "Reopened when Kemi rejected the sound of take 4/1/1")
    }
  })
}
