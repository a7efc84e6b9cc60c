// A correction to a take that's still being made when something happens to the take.
import test_tabs { BrowserTab, css }
import server/scenarios { wait }
import ./main { play }
import ./on_set { two_hander }

with scenarios, test_tabs

fn untick_line_2(tab: BrowserTab) {
  for step in ["Change take 4/1/1", "Correct the take", "Line 2"] { tab.click(step) }
}

const deleted = "That take has been deleted. Your correction to 4/1/1 wasn't saved."
const judged = "The director has judged this take. Ask them to clear their verdict first."

test "a correction stays open on Review when its take is judged, and can be saved once it isn't" {
  play(() => {
    (shoot, take_id) = two_hander()
    tab = shoot.unit.crew.open_tab("/review")
    untick_line_2(tab)
    shoot.accept(take_id)
    wait(1m)
    expect tab.count(css(".take")) == 0 and tab.is_visible("Correct take 4/1/1")
    tab.click("Save")
    expect tab.is_visible(judged) and shoot.card(take_id).lines == "lines 1–2"

    shoot.judge(take_id, :picture, none)
    shoot.judge(take_id, :sound, none)
    wait(2s)
    expect not tab.is_checked("Line 2")
    tab.click("Save")
    expect shoot.card(take_id).lines == "line 1" and not tab.is_visible("Correct take 4/1/1")
  })
}

test "the crew is told if the take that they're correcting is deleted, unless they had finished" {
  last_step = each("", "Save", "Cancel")
  play(() => {
    (shoot, take_id) = two_hander()
    tab = shoot.unit.crew.open_tab("/scenes/{shoot.scene}")
    untick_line_2(tab)
    if last_step != "" { tab.click(last_step) }
    shoot.unit.producer.send(shoot.deleting(take_id))
    wait(1m)
    expect tab.count(css(".take")) == 0
    expect if last_step == "" {
      tab.is_visible(deleted)
    } else {
      not tab.screen().contains("4/1/1")
    }
  })
}

// Each takes 4/1/1 off Review, or out of its pile there. The last two take it off any screen.
type Mishap = accepted | made_spare | drives_lost | deleted | goes_back

test "whatever happens to a take, its correction stays until it's saved or its author is told" {
  set_time_limit(5m)
  (links, mishap) = (each("Review 1", "Open the scene", "Open the scene,4/1/1"), each(Mishap.all))
  play(() => {
    (shoot, take_id) = two_hander()
    tab = shoot.unit.crew.open_tab("/takes/{take_id}")
    for link in links.split(',') { tab.click(link) }
    untick_line_2(tab)
    match mishap {
      :accepted => shoot.accept(take_id)
      :made_spare => _ = shoot.cover([1, 2])
      :drives_lost => for id in [shoot.red, shoot.blue] { shoot.unit.set_lost(id, true) }
      :deleted => shoot.unit.producer.send(shoot.deleting(take_id))
      :goes_back => tab.back()
    }

    wait(5s)
    expect tab.is_visible("Correct take 4/1/1")
    if mishap is :deleted {
      expect tab.is_visible(deleted)
      return
    }

    tab.click("Save")
    if mishap is :accepted {
      expect tab.is_visible(judged) and shoot.card(take_id).lines == "lines 1–2"
    } else {
      expect shoot.card(take_id).lines == "line 1" and not tab.is_visible("Correct take 4/1/1")
    }
  })
}

test "a stray tap outside a correction doesn't drop it, and Escape cancels it" {
  play(() => {
    tab = two_hander().0.unit.crew.open_tab("/review")
    untick_line_2(tab)
    tab.point_at(css("dialog[open]"), -20.0, 20.0)
    tab.pointer_down()
    tab.pointer_up()
    expect not tab.is_checked("Line 2")
    tab.press("escape")
    expect not tab.is_visible("Correct take 4/1/1")
  })
}

test "the browser asks before a reload drops a correction, and only then" {
  is_changed = each(false, true)
  play(() => {
    tab = two_hander().0.unit.crew.open_tab("/review")
    untick_line_2(tab)
    if not is_changed { tab.click("Line 2") }
    tab.reload()
    expect tab.browser_messages().has("Leave site?") == is_changed
  })
}
