// The shooting days in order, and the scenes that still need one.
import calls
import icons { Icon }
import widgets/menus
import ../../share/dates
import ../../src/account
import ../../src/day_sheets { DaySheet, SceneCount }
import ../../src/schedule { Calendar, Choice, ListedDay }
import ./day_forms { AddScenesDialog, NewDayDialog, RedateDialog }
import ./loss_warnings { LossDialog }
import ./shell { Shell }

view ScheduleScreen() at "/schedule" in Shell {
  live me = await Server.account.me()
  live calendar = await Server.schedule.calendar()
  live sheets = await Server.day_sheets.all()
  live may_schedule = @me.rights.has(:schedule)
  var is_adding = false

  <title>"Schedule"</title>
  <main class="flow">
    <header>
      <hgroup>
        <h1>"Schedule"</h1>
        if @calendar.current is some(day) {
          <p>"The current day is {dates.describe(day.date)}."</p>
        } else {
          <p>"No day is current, so nobody can be signed out."</p>
        }
      </hgroup>
      if @may_schedule {
        <button class="primary" on.click={@is_adding = true}>
          <Icon name={icons.plus}/>"Add a day"
        </button>
      }
    </header>
    if not @sheets.need_a_day.is_empty() {
      <section class="card stack need-a-day" aria-label="Scenes that need a day">
        <h2>"Scenes that need a day"</h2>
        <ul class="counts">
          for scene in @sheets.need_a_day { <li><SceneLine scene={scene}/></li> }
        </ul>
      </section>
    }
    if @sheets.days.is_empty() {
      <p class="empty">"The producer hasn't added any days yet."</p>
    }
    <ol class="cards">
      for sheet in @sheets.days key sheet.day.id {
        <DayCard sheet={sheet} calendar={@calendar} may_schedule={@may_schedule}/>
      }
    </ol>
  </main>
  if @is_adding { <NewDayDialog on.close={@is_adding = false}/> }
}

view DayCard(sheet: DaySheet, calendar: Calendar, may_schedule: Bool) {
  live date = dates.describe(sheet.day.date)
  live is_current = calendar.current?.id == sheet.day.id

  <li class="card stack day" aria-label={@date} aria-current={if @is_current { "date" }}>
    <div class="card-head">
      <div><h2>{@date}</h2></div>
      if @is_current { <span class="badge primary">"Current"</span> }
      if may_schedule {
        <DayMenu sheet={sheet} revision={calendar.revision} is_current={@is_current}/>
      }
    </div>
    if sheet.scenes.is_empty() { <p class="muted">"No scenes yet."</p> }
    <ul class="counts" aria-label="Scenes">
      for scene in sheet.scenes {
        <li>
          <SceneLine scene={scene}/>
          if may_schedule { <TakeOffButton day={sheet.day} scene={scene}/> }
        </li>
      }
    </ul>
    <ul class="counts" aria-label="Actors">
      for actor in sheet.actors {
        <li><a href="/cast/{actor.id}">{actor.name}</a><Left count={actor.uncovered_count}/></li>
      }
    </ul>
  </li>
}

view SceneLine(scene: SceneCount) {
  <a href="/scenes/{scene.id}"><span class="slate">{scene.number}</span> " {scene.heading}"</a>
  <Left count={scene.uncovered_count}/>
}

view Left(count: Int) {
  <span class="left" class.muted={count == 0}>"{count.with_noun("line", "lines")} left"</span>
}

view TakeOffButton(day: ListedDay, scene: SceneCount) {
  live decision = calls.deciding_on(day)
  live what = "scene {scene.number} off {dates.describe(day.date)}"
  var is_asking = false

  <button class="ghost icon small" aria-label="Take {@what}" on.click={@is_asking = true}>
    <Icon name={icons.x}/>
  </button>
  if @is_asking {
    <LossDialog
      loss={:scene_on_day(scene.id, day.id)}
      question="Take {@what}?"
      accept="Take it off"
      on.confirm={await Server.schedule.remove_scene(@decision.seen, scene.id)}
      on.close={@is_asking = false}
    />
  }
}

view DayMenu(sheet: DaySheet, revision: Size, is_current: Bool) {
  live day = sheet.day
  live date = dates.describe(@day.date)
  live decision = calls.deciding_on(@day)
  var is_adding_scenes = false
  var is_redating = false
  var is_removing = false

  // The current day may change while the question is open, so this keeps what it asked about.
  var asked: Choice? = none

  <menus.Menu class="ghost icon small" aria-label="Change {@date}">
    view label() { <Icon name={icons.ellipsis}/> }
    <menus.MenuItem on.click={@is_adding_scenes = true}>"Add scenes"</menus.MenuItem>
    if is_current {
      <menus.MenuItem on.click={@asked = Choice { day: none, revision }}>
        "Have no current day"
      </menus.MenuItem>
    } else {
      <menus.MenuItem on.click={@asked = Choice { day: @day, revision }}>
        "Make it current"
      </menus.MenuItem>
      <menus.MenuItem on.click={@is_redating = true}>"Change the date"</menus.MenuItem>
      <menus.MenuItem on.click={@is_removing = true}>"Remove the day"</menus.MenuItem>
    }
  </menus.Menu>
  if @is_adding_scenes {
    <AddScenesDialog
      sheet={sheet}
      on.add={await Server.schedule.add_scenes(@decision.seen, value)}
      on.close={@is_adding_scenes = false}
    />
  }
  if @asked is some(choice) {
    <LossDialog
      loss={:current_day}
      question={if choice.day is none { "Have no current day?" } else { "Make {@date} current?" }}
      accept="Change the day"
      on.confirm={
        // allow(unchecked-edit): No refresh changes what was asked.
        await Server.schedule.make_current(calls.Seen.of(choice))
      }
      on.close={@asked = none}
    />
  }
  if @is_removing {
    <LossDialog
      loss={:day(@day.id)}
      question="Remove {@date}?"
      accept="Remove"
      on.confirm={await Server.schedule.remove(@decision.seen)}
      on.close={@is_removing = false}
    />
  }
  if @is_redating {
    <RedateDialog day={@day} on.close={@is_redating = false}/>
  }
}
