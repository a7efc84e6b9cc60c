// The example in README.md, step by step through the page.
import test_tabs { BrowserTab, css, open_tab }
import server/scenarios { checkpoint }
import ./account { mailed_code, sign_in_by_form }
import ./main { play }

with scenarios, test_tabs

fn go_to(tab: BrowserTab, path: Literal) { tab.click(css("nav a[href='{path}']")) }

fn invite_kemi(funke: BrowserTab) -> BrowserTab {
  since = checkpoint()
  for step in ["Your account and more", "People"] { funke.click(step) }
  funke.type("Their name", "Kemi")
  funke.type("Their email", "kemi@example.com")
  funke.type("Their role", "director")
  funke.click("Invite")

  kemi = open_tab("/reset#{mailed_code("kemi", since)}", browser: "private")
  kemi.type("Password", "another-password")
  for step in ["Set password", "Sign in with it"] { kemi.click(step) }
  sign_in_by_form(kemi, "kemi", "another-password")
  kemi
}

fn shoot_a_line(funke: BrowserTab) {
  go_to(funke, "/")
  funke.click("Add an actor")
  funke.type("Name", "Ngozi")
  funke.click("Add to the cast")

  go_to(funke, "/drives")
  for label in ["Red", "Blue"] {
    funke.click("Add a drive")
    funke.type("Label on the drive", label)
    funke.click("Add the drive")
  }

  go_to(funke, "/scenes")
  funke.click("Add a scene")
  funke.type("Scene number", "4")
  for step in ["Add the scene", "Add lines"] { funke.click(step) }
  funke.type("Who speaks", "Ngozi")
  for step in ["Add to the scene", "Log a take", "Line 1", "Red", "Blue", "Log the take"] {
    funke.click(step)
  }
}

test "a new producer releases an actor, and the director's rejection reopens that" {
  set_time_limit(2m)
  play(() => {
    funke = open_tab("/")
    sign_in_by_form(funke, "producer", "a-password")
    kemi = invite_kemi(funke)
    shoot_a_line(funke)

    go_to(kemi, "/review")
    for track in ["picture", "sound"] { kemi.click("Accept the {track} of 4/1/1") }
    go_to(funke, "/")
    expect funke.texts(css(".board h2, .board h3")) == ["Ready to sign", "Ngozi"]
    for step in ["Review and sign", "Sign the release"] { funke.click(step) }
    expect funke.is_visible("Ngozi is clear to wrap")

    go_to(kemi, "/scenes")
    kemi.click(css(".scene-link"))
    kemi.click("Reject the sound of 4/1/1")
    expect kemi.is_visible("This reopens the signed release of Ngozi.")
    kemi.click("Reject it")

    go_to(funke, "/")
    expect funke.texts(css(".board h2, .board h3, .wait b"))
      == ["Release reopened", "Ngozi", "1 to shoot"]
    expect funke.has_text(css(".last-step"), "Reopened when Kemi rejected the sound of take 4/1/1")
  })
}
