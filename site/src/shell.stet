// The frame around the screens that need an account.
import avatar { Avatar }
import icons { Icon }
import router
import widgets/dialog
import widgets/menus
import widgets/toasts
import widgets/tooltips
import ../../src/account { Me }
import ../../src/board
import ../../src/judging
import ./connection { OutageWarning }
import ./layout { Layout }
import ./take_forms { Correction }

pub view Shell(children: view()) in Layout {
  live me = await Server.account.me()

  // Keeps each screen up to date with what the rest of the crew does.
  task live { await Server.follow_changes() }

  <div class="shell">
    <header>
      <a class="brand" href="/"><Icon name={icons.clapperboard}/>"Clear to Wrap"</a>
      if @me.rights.has(:see) { <Sections/> }
      <AccountMenu me={@me}/>
    </header>
    <OutageWarning/>
    children()
  </div>
  <Correction/>
  <dialog.ConfirmDialog/>
  <toasts.ToastList/>
  <tooltips.Tooltips/>
}

view Sections() {
  live section = router.segments().first() else ""
  live flagged = Server.board.called_back_count()
  live waiting = Server.judging.needed_count()

  <nav aria-label="Sections">
    <a href="/" aria-current={if @section is "" | "cast" { "page" }}>
      <Icon name={icons.users}/>
      "Wrap"
      if @flagged is some(count) and count > 0 {
        <span class="count urgent" data-tip="Releases or sign-outs reopened">{count}</span>
      }
    </a>
    <a href="/schedule" aria-current={if @section == "schedule" { "page" }}>
      <Icon name={icons.calendar_days}/>
      "Schedule"
    </a>
    <a href="/scenes" aria-current={if @section == "scenes" { "page" }}>
      <Icon name={icons.scroll_text}/>
      "Scenes"
    </a>
    <a href="/takes" aria-current={if @section == "takes" { "page" }}>
      <Icon name={icons.film}/>
      "Takes"
    </a>
    <a href="/review" aria-current={if @section == "review" { "page" }}>
      <Icon name={icons.monitor_play}/>
      "Review"
      if @waiting is some(count) and count > 0 {
        <span class="count" data-tip="Takes to judge">{count}</span>
      }
    </a>
    <a href="/drives" aria-current={if @section == "drives" { "page" }}>
      <Icon name={icons.hard_drive}/>
      "Drives"
    </a>
  </nav>
}

view AccountMenu(me: Me) {
  <menus.Menu class="ghost end screen-only" aria-label="Your account and more">
    view label() {
      <Avatar name={me.name}/>
      <span class="wide-only">{me.name}</span>
      <span class="badge">{me.role.name}</span>
    }
    if me.role is :producer { <menus.MenuLink href="/people">"People"</menus.MenuLink> }
    <menus.MenuLink href="/account">"Your account"</menus.MenuLink>
    <menus.MenuItem on.click={Server.sign_out("/")}>"Sign out"</menus.MenuItem>
  </menus.Menu>
}
