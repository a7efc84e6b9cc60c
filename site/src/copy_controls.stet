// The drives that hold a take, and the menu that adds one.
import icons { Icon }
import widgets/menus
import ../../src/copies { SeenCopy }
import ../../src/drives { ListedDrive }
import ../../src/take_cards { TakeCard }
import ./loss_warnings { LossDialog }
import ./marks { copies_label }

pub fn seen_copy(take_id: Str, revisions: Map<Text, Size>, drive_id: Str) -> SeenCopy {
  SeenCopy { take_id, revision: revisions.get(drive_id) else 0 }
}

pub view CopiesRow(card: TakeCard) {
  live all = Server.drives.list()
  live others = (@all else []).filter(
    drive => not drive.is_lost and not card.drives.any(it => it.id == drive.id)
  )

  <div class="copies">
    <span class="copy-count" class.short={card.copies != :enough}>
      <Icon name={icons.hard_drive}/>
      {copies_label(card.copies)}
    </span>
    for drive in card.drives { <DriveChip card={card} drive={drive}/> }
    if not @others.is_empty() {
      <menus.Menu class="small ghost" aria-label="Add a copy of {card.name}">
        view label() { <Icon name={icons.plus}/> "Copy" }
        for drive in @others {
          <menus.MenuItem
            on.click={
              await Server.copies.add([seen_copy(card.id, card.copy_revisions, drive.id)], drive.id)
            }
          >
            "It's on {drive.details.label}"
          </menus.MenuItem>
        }
      </menus.Menu>
    }
  </div>
}

view DriveChip(card: TakeCard, drive: ListedDrive) {
  live what = "the copy of {card.name} on {drive.details.label}"
  var is_removing = false

  <span class="badge drive-chip" class.danger={drive.is_lost}>
    {drive.details.label}
    if drive.is_lost { " (lost)" }
    <button class="plain" aria-label="Remove {@what}" on.click={@is_removing = true}>
      <Icon name={icons.x}/>
    </button>
  </span>
  if @is_removing {
    <LossDialog
      loss={:one_copy(card.id, drive.id)}
      question="Remove {@what}?"
      accept="Remove"
      on.confirm={await Server.copies.remove(card.id, drive.id)}
      on.close={@is_removing = false}
    />
  }
}
