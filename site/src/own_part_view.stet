// An actor's own screen, which says whether they can go home.
import icons { Icon }
import locale
import ../../share/dates
import ../../src/board { Home }
import ../../src/own_part { OwnDay, OwnLine, OwnPart }
import ../../src/own_scenes { SceneList }
import ./connection { answer_check }

pub view OwnPartView(part: OwnPart?) {
  live check = answer_check(Home.own(part))

  <title>"Can I go home?"</title>
  <main class="flow narrow">
    if @check.is_in_doubt {
      <NoAnswer/>
      <OwnLines title="Your lines" lines={part?.lines else []}/>
    } else if part is some(own) {
      <Answer part={own}/>
      for list in own.scene_lists { <OwnScenes list={list}/> }
      <OwnLines title="Not covered yet" lines={own.lines.filter(line => not line.is_covered)}/>
      <OwnLines title="In the can" lines={own.lines.filter(line => line.is_covered)}/>
    } else {
      <p class="empty">
        "Your lines will be here once the producer links your account to the cast."
      </p>
    }
  </main>
}

view NoAnswer() {
  <div class="card stack clapper answer" role="alert">
    <Icon name={icons.wifi_off} class="picture"/>
    <h1>"We can't check right now"</h1>
    <p>"Ask the producer before you leave."</p>
  </div>
}

view Answer(part: OwnPart) {
  live left = part.lines.count(line => not line.is_covered)

  <div
    class="card stack clapper answer"
    class.released={part.released_at is not none}
    class.off={part.today?.stage is some(:signed_out | :not_called)}
    role="status"
  >
    if part.released_at is some(signed_at) {
      <Icon name={icons.house} class="picture"/>
      <h1>"You're clear to go home"</h1>
      <p>
        "Thank you, {part.actor.details.name}. Your release was signed on {locale.date_time(signed_at)}."
      </p>
    } else if part.today is some(today) and today.stage is :signed_out {
      <Icon name={icons.moon} class="picture"/>
      <h1>"You're done for {dates.describe(today.date)}"</h1>
      <NextDate lead="You're back on" today={today}/>
    } else if part.today is some(today) and today.stage is :not_called {
      <Icon name={icons.calendar_days} class="picture"/>
      <h1>"You aren't called on {dates.describe(today.date)}"</h1>
      <NextDate lead="You're next on" today={today}/>
    } else {
      <Icon name={icons.hand} class="picture"/>
      <h1>"Please don't leave yet"</h1>
      <p>
        if part.lines.is_empty() {
          "Your lines haven't been listed yet."
        } else if part.today is some(today) and today.stage is :held {
          "{today.due_count.with_noun("line of yours is", "lines of yours are")} due."
        } else if @left == 0 {
          "All your lines are covered. Wait for the producer to sign your release."
        } else {
          "The crew still needs {@left} of your {part.lines.size.with_noun("line", "lines")}."
        }
      </p>
    }
  </div>
}

view NextDate(lead: Str, today: OwnDay) {
  if today.next_date is some(date) { <p>"{lead} {dates.describe(date)}."</p> }
}

view OwnScenes(list: SceneList) {
  live date = dates.describe(list.date)

  <section class="scenes" aria-label={@date}>
    <h2>{@date}</h2>
    <ul class="list">
      for scene in list.scenes {
        <li>
          <span class="slate">{scene.number}</span>
          <div>{scene.heading}</div>
          <span class="left" class.muted={scene.uncovered_count == 0}>
            "{scene.uncovered_count.with_noun("line", "lines")} left"
          </span>
        </li>
      }
    </ul>
  </section>
}

view OwnLines(title: Str, lines: List<OwnLine>) {
  if not lines.is_empty() {
    <section aria-label={title}>
      <h2>{title}</h2>
      <ul class="list">
        for line in lines {
          <li>
            <div>
              <b>"Scene {line.scene}, line {line.number}"</b><p class="script">{line.words}</p>
            </div>
          </li>
        }
      </ul>
    </section>
  }
}
