import test_tabs { css }
import server/scenarios
import ../share/entries { Number }
import ./main { play }
import ./on_set { Shoot, Unit }
import ./scenes

with scenarios

// Take 1 has rejected sound and both drives, take 2 is a wild track on Red, and take 3 isn't
// copied.
fn three_takes() -> Shoot {
  shoot = Shoot()
  shoot.judge(shoot.cover([1, 2]), :sound, :rejected)
  _ = (shoot.log([2], [shoot.red], recording: :sound_only), shoot.log([3], []))
  shoot
}

fn names(shoot: Shoot, query: Query) -> List<Text> {
  shoot.unit.crew.send(Server.take_log.page(query)).rows.map(row => row.name)
}

test "the log is searched, filtered, sorted and paged" {
  play(() => {
    shoot = three_takes()
    details = takes.Details { shot: 1, number: 1, line_ids: [], note: "Cutaway" }
    for number in ["10", "2"] {
      _ = shoot.unit.crew.send(Server.takes.log(shoot.unit.add_scene(number), details, []))
    }

    all = Query {}
    expect names(shoot, all) == ["2/1/1", "10/1/1", "4/1/3", "4/1/2", "4/1/1"]
    expect names(shoot, Query { sort: "name" }) == ["2/1/1", "4/1/1", "4/1/2", "4/1/3", "10/1/1"]
    expect names(shoot, Query { page: 2, page_size: 3 }) == ["4/1/2", "4/1/1"]
    expect names(shoot, Query { search: "ngozi red" }) == ["4/1/1"]
    expect names(shoot, all.with_filter("sound", "rejected", true)) == ["4/1/1"]
    expect names(shoot, all.with_filter("picture", "unrecorded", true)) == ["4/1/2"]
    expect names(shoot, all.with_filter("copies", "one", true)) == ["4/1/2"]
  })
}

test "the crew reads the log, and marks two takes as copied at once" with test_tabs {
  play(() => {
    tab = three_takes().unit.crew.open_tab("/takes")
    expect tab.texts(css("td .slate")) == ["4/1/3", "4/1/2", "4/1/1"]
    expect tab.texts(css("td .badge"))
      == ["Not judged", "Not judged", "Not judged", "Accepted", "Rejected"]
    expect tab.texts(css(".short")) == ["Not copied", "One copy"] and tab.is_disabled("Copied to…")

    for name in ["4/1/2", "4/1/3"] { tab.click("Select {name}") }
    for step in ["Copied to…", "Blue"] { tab.click(step) }
    expect tab.is_visible("2 takes are on Blue.") and tab.texts(css(".short")) == ["One copy"]
    expect tab.texts(css(".below"))
      == ["Ngozi", "Blue", "Emeka", "Blue, Red", "Emeka, Ngozi", "Blue, Red"]
  })
}

test "the drives' screen leads to the takes that aren't backed up" with test_tabs {
  play(() => {
    tab = three_takes().unit.crew.open_tab("/drives")
    tab.click("2 takes aren't on two drives yet")
    expect tab.texts(css("td .slate")) == ["4/1/3", "4/1/2"]
  })
}

test "the editor gets the whole log as a spreadsheet" with test_tabs {
  play(() => {
    tab = three_takes().unit.producer.open_tab("/takes")
    tab.click("Download for the editor")
    [file] = tab.downloads() else never
    expect file.body.starts_with("\u{feff}")
    expect file.text().lines() == [
      "Take,Lines,Cast,Picture,Sound,Drives,Note",
      `"'4/1/1","lines 1–2","Emeka, Ngozi","accepted","rejected","Blue, Red",""`,
      `"'4/1/2","line 2","Emeka","unrecorded","unjudged","Red",""`,
      `"'4/1/3","line 3","Ngozi","unjudged","unjudged","",""`,
    ]
  })
}

// The takes in the editor's spreadsheet, in its order.
fn sheet_names(unit: Unit) -> List<Text> {
  rows = unit.crew.send(Server.take_log.sheet()).lines()
  rows[1..].map(row => row.cut(',').0.replace(`"`, "").replace("'", ""))
}

fn log_cutaway(unit: Unit, scene_id: Str, shot: Number, number: Number) {
  details = takes.Details { shot, number, line_ids: [], note: "" }
  _ = unit.crew.send(Server.takes.log(scene_id, details, []))
}

test "the spreadsheet has scene 4 before its second part" {
  play(() => {
    unit = Unit()
    for number in ["4", "4 PT2"] { log_cutaway(unit, unit.add_scene(number), 1, 1) }
    expect sheet_names(unit) == ["4/1/1", "4 PT2/1/1"]
  })
}

table Suffix | text: Str {
  plain      | ""
  letter     | "A"
  part       | " PT2"
  point      | ".1"
  dash       | "-1"
  slash      | "/1"
  ten        | "0"
}

test "the log and the spreadsheet go by the list of scenes, then the shot, then the take" (
  suffixes: [Suffix; 4],
) {
  play(() => {
    unit = Unit()
    for suffix in Set.of(suffixes) {
      scene_id = unit.add_scene("4{suffix.text}")
      for (shot, number) in [(10, 1), (1, 10), (1, 2)] {
        log_cutaway(unit, scene_id, Number(shot), Number(number))
      }
    }

    expected = unit.crew.send(Server.scenes.list())
      .flat_map(scene => ["1/2", "1/10", "10/1"].map(slate => "{scene.number}/{slate}"))
    by_name = unit.crew.send(Server.take_log.page(Query { sort: "name" }))
    expect sheet_names(unit) == expected and by_name.rows.map(row => row.name) == expected
  })
}

test "the log doesn't send the editor to a drive that's lost" {
  play(() => {
    shoot = three_takes()
    shoot.unit.set_lost(shoot.red, true)
    found = shoot.unit.crew.send(Server.take_log.page(Query { sort: "name" }))
    expect found.rows.map(row => "{row.copies.name} {row.drives}")
      == ["one Blue", "lost ", "not_copied "]
  })
}
