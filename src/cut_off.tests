// Screens that can't be brought up to date.
import test_server
import test_tabs { BrowserTab, css }
import server/scenarios { becomes_true, consistently, kill, start, wait }
import ./main { play }
import ./on_set { released_two_hander }

with scenarios, test_tabs

// In the last two the server itself has gone, so nobody can change the film.
pub type Outage = no_signal | calls_lost | signal_but_no_data | server_down | other_build

pub fn Outage.is_the_servers(self) -> Bool { self is :server_down | :other_build }

pub fn cut_off(tab: BrowserTab, outage: Outage) {
  if outage.is_the_servers() { kill() }
  if outage is :other_build { start(["BUILD=other"]) }
  if outage is :no_signal | :signal_but_no_data { tab.set_network(:offline) }
  if outage is :signal_but_no_data { wait(1s) }
  if outage is :calls_lost | :signal_but_no_data {
    tab.set_network(:lost_request(test_server.every_time), only: "/_calls/")
  }
}

pub fn reconnect(tab: BrowserTab, outage: Outage) {
  if outage is :other_build { kill() }
  if outage.is_the_servers() { start(["BUILD=this"]) } else { tab.set_network(:ok) }
}

pub fn dismiss_notices(tab: BrowserTab) {
  while tab.is_visible("Dismiss") { tab.click("Dismiss") }
}

fn has_warning(tab: BrowserTab) -> Bool { tab.screen().contains("This screen may be out of date.") }

test "the producer's screens keep a warning in view while they're offline" {
  set_time_limit(2m)
  play(() => {
    (shoot, take_id) = released_two_hander()
    sheet = shoot.unit.producer.open_tab("/cast/{shoot.emeka}")
    board = shoot.unit.producer.open_tab("/", browser: "tablet")
    for tab in [sheet, board] {
      tab.resize(360, 640)
      expect not has_warning(tab)
      tab.set_network(:offline)
    }

    shoot.judge(take_id, :sound, :rejected)
    wait(1m)
    for tab in [sheet, board] {
      dismiss_notices(tab)
      expect has_warning(tab)
      tab.scroll_by(css("h1"), 0.0, 10_000.0)
      (warning, bar) = (tab.bounding_box(css(".outage")), tab.bounding_box(css(".shell > header")))
      expect tab.bounding_box(css("h1")).y < 0.0
      expect bar.y + bar.height <= warning.y and warning.y + warning.height < 320.0
      expect not tab.overflows_horizontally(css("html"))
    }

    expect sheet.is_visible("Emeka is clear to wrap") and board.is_visible("Clear to go home")
    for tab in [sheet, board] {
      tab.set_network(:ok)
      expect becomes_true(10s, () => not has_warning(tab))
      expect tab.has_text(css("main"), "Reopened when Kemi rejected the sound of take 4/1/1")
    }
  })
}

test "each of the crew's screens warns as soon as it's offline, and keeps what it showed" {
  set_time_limit(2m)
  play(() => {
    (shoot, _) = released_two_hander()
    tab = shoot.unit.producer.open_tab("/")
    for path in shoot.crew_screens() {
      tab.visit(path)
      shown = tab.texts(css("main"))
      tab.set_network(:offline)
      expect has_warning(tab) and tab.texts(css("main")) == shown
      tab.set_network(:ok)
      expect becomes_true(5s, () => not has_warning(tab))
    }
  })
}

// What the producer has open when she's cut off.
type Overlay = nothing | form | question

test "nothing that the producer does in an outage takes away her warning, or her typing" {
  set_time_limit(5m)
  (outage, overlay) = (each(Outage.all), each(Overlay.all))
  play(() => {
    (shoot, _) = released_two_hander()
    tab = shoot.unit.producer.open_tab("/cast/{shoot.emeka}")
    if overlay is :question { tab.click("Withdraw") }
    if overlay is :form {
      for step in ["More for this actor", "Edit the actor"] { tab.click(step) }
      tab.type("Character", "Obinna")
    }

    cut_off(tab, outage)
    wait(10s)
    dismiss_notices(tab)
    expect consistently(5s, () => has_warning(tab))
    if overlay is :form {
      expect tab.value("Character") == "Obinna" and tab.is_visible(css("dialog .outage"))
    }

    if overlay is not :nothing { tab.click("Cancel") }
    dismiss_notices(tab)
    tab.hide()
    wait(5s)
    tab.show()
    expect consistently(10s, () => has_warning(tab)) and tab.is_visible("Emeka is clear to wrap")

    reconnect(tab, outage)
    expect becomes_true(15s, () => not has_warning(tab))
  })
}

test "a signal that comes back doesn't end the crew's warning, until the server has answered" {
  play(() => {
    tab = released_two_hander().0.unit.crew.open_tab("/")
    cut_off(tab, :signal_but_no_data)
    expect consistently(10s, () => has_warning(tab))
  })
}

test "after a change of build, a phone can't check and the board has its warning" {
  play(() => {
    (shoot, take_id) = released_two_hander()
    phone = shoot.account_of("ngozi", shoot.ngozi).open_tab("/")
    board = shoot.unit.producer.open_tab("/")
    expect phone.is_visible("You're clear to go home")
    cut_off(phone, :other_build)
    wait(1m)
    expect phone.is_visible("This page is out of date. Please reload it.")
    for tab in [phone, board] { dismiss_notices(tab) }
    expect phone.is_visible("We can't check right now") and has_warning(board)

    reconnect(phone, :other_build)
    shoot.judge(take_id, :sound, :rejected)
    expect becomes_true(15s, () => phone.is_visible("Please don't leave yet"))
    expect becomes_true(15s, () => not has_warning(board)) and board.is_visible("Release reopened")
  })
}
