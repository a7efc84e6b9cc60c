// The drives, and what each holds.
import calls
import icons { Icon }
import extra/data_table { Query }
import widgets/dialog
import widgets/menus
import ../../src/drives { Holdings, ListedDrive }
import ./drive_forms { EditDriveDialog, NewDriveDialog }
import ./loss_warnings { LossDialog }
import ./shell { Shell }

view DrivesScreen() at "/drives" in Shell {
  live all = await Server.drives.holdings()
  live short_count = await Server.drives.short_count()
  var is_adding = false

  <title>"Drives"</title>
  <main class="flow">
    <header>
      <hgroup>
        <h1>"Drives"</h1><p>"A take only counts once it's on two different drives."</p>
      </hgroup>
      <button on.click={@is_adding = true}><Icon name={icons.plus}/>"Add a drive"</button>
    </header>
    if @all.count(it => not it.drive.is_lost) < 2 {
      <p class="alert warning">"No line can be covered until there are two working drives."</p>
    }
    if @short_count > 0 { <ShortTakes count={@short_count}/> }
    <ul class="cards">
      for holdings in @all key holdings.drive.id { <DriveCard holdings={holdings}/> }
    </ul>
  </main>
  if @is_adding { <NewDriveDialog on.close={@is_adding = false}/> }
}

view ShortTakes(count: Int) {
  live query = Query {}.with_filter("copies", "not_copied", true).with_filter("copies", "one", true)

  <p class="alert warning">
    <a href="/takes?filter={@query.filter}">
      "{count.with_noun("take isn't", "takes aren't")} on two drives yet"
    </a>
  </p>
}

view DriveCard(holdings: Holdings) {
  live drive = holdings.drive

  <li class="card stack drive" class.lost={@drive.is_lost}>
    <div class="card-head">
      <Icon name={icons.hard_drive} class="drive-icon"/>
      <div>
        <h2>{@drive.details.label}</h2><small class="muted">{@drive.details.kept_by}</small>
      </div>
      <DriveMenu drive={@drive} revision={holdings.revision} is_empty={holdings.take_count == 0}/>
    </div>
    <div class="row">
      <span>{holdings.take_count.with_noun("take", "takes")}</span>
      if @drive.is_lost {
        <span class="badge danger">"Lost"</span>
      } else if holdings.only_copy_count > 0 {
        <span class="badge warning">"Only copy of {holdings.only_copy_count}"</span>
      }
    </div>
  </li>
}

view DriveMenu(drive: ListedDrive, revision: Size, is_empty: Bool) {
  live decision = calls.deciding_on(drive)
  live name = drive.details.label
  var is_editing = false
  var is_reporting_lost = false

  // The drive may change while the question is open, so this keeps the revision that it asked
  // about.
  fn report_found(asked_about: Size) {
    detail = "Its copies will count again, so first check that they play."
    if await dialog.confirm(
      "Has {@name} been found?",
      detail: detail,
      accept: "Its copies are good",
    ) {
      await Server.drives.set_lost(@decision.seen, asked_about, false)
    }
  }

  <menus.Menu class="ghost icon small" aria-label="Change {@name}">
    view label() { <Icon name={icons.ellipsis}/> }
    <menus.MenuItem on.click={@is_editing = true}>"Edit the drive"</menus.MenuItem>
    if drive.is_lost {
      <menus.MenuItem on.click={await report_found(revision)}>"It's been found"</menus.MenuItem>
    } else {
      <menus.MenuItem on.click={@is_reporting_lost = true}>"It's lost or broken"</menus.MenuItem>
    }
    if is_empty {
      <menus.MenuItem on.click={await Server.drives.remove(@decision.seen)}>
        "Remove the drive"
      </menus.MenuItem>
    }
  </menus.Menu>
  if @is_reporting_lost {
    <LossDialog
      loss={:drive(drive.id)}
      question="Is {@name} lost or broken?"
      accept="Report it lost"
      on.confirm={await Server.drives.set_lost(@decision.seen, revision, true)}
      on.close={@is_reporting_lost = false}
    />
  }
  if @is_editing {
    <EditDriveDialog drive={drive} on.close={@is_editing = false}/>
  }
}
