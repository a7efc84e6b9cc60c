// An actor's screen, as the producer uses it.
import test_tabs { BrowserTab, css }
import server/scenarios { becomes_true, wait }
import ../share/tracks { Verdict }
import ./main { play }
import ./on_set { accepted_two_hander, Shoot }
import ./people { invited }

with scenarios, test_tabs

fn cells(tab: BrowserTab, table_name: Str) -> List<Text> {
  tab.texts(css("[aria-label='{table_name}'] td :is(a, .progress)"))
}

test "the producer sees the lines still to be shot, and no release" {
  play(() => {
    shoot = Shoot()
    _ = shoot.cover([1])
    noisy = shoot.cover([3])
    shoot.judge(noisy, :sound, :rejected)
    tab = shoot.unit.producer.open_tab("/cast/{shoot.ngozi}")
    expect tab.texts(css(".verdict")) == ["Not clear to wrap. 1 line is still to be shot."]
    expect cells(tab, "Lines not covered") == ["Scene 4, line 3", "Take 4/1/2", "To shoot"]
    expect cells(tab, "Covered lines") == ["Scene 4, line 1", "Take 4/1/1", "Take 4/1/1"]
    expect not tab.is_visible("Sign the release")

    _ = shoot.log([3], [], recording: :sound_only)
    expect becomes_true(
      5s,
      () => tab.has_text(css(".verdict"), "Everything is shot, but keep them"),
    )
    expect not tab.is_visible("Sign the release")
  })
}

test "the producer signs a release that names its takes, and withdraws it" {
  play(() => {
    shoot = Shoot()
    shoot.judge(shoot.cover([1, 3]), :sound, :rejected)
    shoot.judge(
      shoot.log([1, 3], [shoot.red, shoot.blue], recording: :sound_only),
      :sound,
      :accepted,
    )
    tab = shoot.unit.producer.open_tab("/")
    tab.click("Review and sign")
    expect tab.is_visible("Ngozi is ready to wrap")
      and tab.texts(css(".sheet dd")) == ["Amara", "1", "2"]
    expect cells(tab, "Covered lines")[..3] == ["Scene 4, line 1", "Take 4/1/1", "Take 4/1/2"]

    crews_tab = shoot.unit.crew.open_tab("/cast/{shoot.ngozi}")
    expect not crews_tab.is_visible("Sign the release")
    tab.click("Sign the release")
    expect tab.is_visible("Ngozi is clear to wrap") and tab.texts(css(".hand")) == ["Funke"]
    expect becomes_true(5s, () => crews_tab.is_visible("Print"))
      and not crews_tab.is_visible("Withdraw")

    for step in ["Withdraw", "Withdraw it"] { tab.click(step) }
    expect shoot.stages() == (:ready, :needed) and tab.texts(css(".hand")) == [""]
    expect tab.texts(css(".steps li")) == ["Withdrawn by Funke, now", "Signed by Funke, now"]
  })
}

test "a rejection that overtakes the producer's signature stops it" {
  play(() => {
    shoot = Shoot()
    take_id = shoot.cover([2])
    tab = shoot.unit.producer.open_tab("/cast/{shoot.emeka}")
    tab.set_network(:late_request(3s))
    tab.click("Sign the release")
    shoot.judge(take_id, :sound, :rejected)
    refusal = "Emeka can't go yet, because a line of theirs isn't covered."
    expect becomes_true(20s, () => tab.has_text(css("body"), refusal))
    wait(10s)
    expect shoot.release(shoot.emeka).steps.is_empty()
  })
}

test "a line that's only waiting for a verdict isn't counted as still to be shot" {
  play(() => {
    shoot = Shoot()
    _ = shoot.log([1], [])
    tab = shoot.unit.producer.open_tab("/cast/{shoot.ngozi}")
    expect tab.has_text(css(".verdict"), "1 line is still")
      and tab.is_visible("2 lines not covered")
  })
}

test "a release that's signed again has the newer signature" {
  play(() => {
    shoot = Shoot()
    take_id = shoot.cover([2])
    shoot.sign(shoot.emeka)
    for verdict in [Verdict.rejected, Verdict.accepted] { shoot.judge(take_id, :sound, verdict) }
    tab = invited("Dele", :producer).0.open_tab("/cast/{shoot.emeka}")
    tab.click("Sign the release")
    expect tab.texts(css(".hand")) == ["Dele"]
  })
}

test "a line whose picture is on one drive isn't listed as covered, or said to have a take" {
  play(() => {
    shoot = Shoot()
    shoot.judge(shoot.cover([2]), :picture, :rejected)
    shoot.judge(shoot.log([2], [shoot.red]), :picture, :accepted)
    tab = shoot.unit.producer.open_tab("/cast/{shoot.emeka}")
    expect cells(tab, "Lines not covered") == ["Scene 4, line 2", "To back up", "Take 4/1/1"]
    expect cells(tab, "Covered lines").is_empty()
  })
}

test "an actor whose line only needs a copy is kept just if it's due" {
  play(() => {
    (shoot, take_id) = accepted_two_hander()
    shoot.remove_copy(take_id, shoot.blue)
    shoot.add_day(11, scene_ids: [shoot.scene])
    shoot.add_day(12)
    shoot.make_current(11)
    tab = shoot.unit.producer.open_tab("/cast/{shoot.ngozi}")
    (lead, end) = ("Everything is shot, but", "until it's all accepted and on two drives.")
    expect tab.is_visible("Held on 11 January 2027")
    expect tab.has_text(css(".verdict"), "{lead} keep them {end}")

    shoot.put_on(12, [shoot.scene])
    expect becomes_true(5s, () => tab.is_visible("Ready to sign out for 11 January 2027"))
    expect tab.has_text(css(".verdict"), "{lead} their release waits {end}")

    shoot.take_off(11, shoot.scene)
    expect becomes_true(5s, () => tab.is_visible("Not called on 11 January 2027"))
    shoot.sign_out(shoot.ngozi)
    expect becomes_true(5s, () => tab.is_visible("Signed out for 11 January 2027"))
  })
}
