// The forms that add a drive and edit one.
import editing { Draft }
import ../../src/drives { Details, ListedDrive }
import ./form_dialog { FormButtons, FormDialog }
import ./layout { Field }

pub view NewDriveDialog(on.close) {
  var draft = Draft<Details>.blank()

  <FormDialog title="Add a drive" on.close={on.close()}>
    <form
      edits={edit @draft}
      key={1}
      on.submit={
        _ = await Server.drives.add(form)
        form.reset()
        await on.close()
      }
    >
      <DriveFields drive={edit @draft}/>
      <p class="muted">
        "List each physical drive once. Two folders on one drive aren't a backup."
      </p>
      <FormButtons submit="Add the drive" on.cancel={on.close()}/>
    </form>
  </FormDialog>
}

pub view EditDriveDialog(drive: ListedDrive, on.close) {
  var draft = Draft.of(drive.details)

  <FormDialog title="Edit the drive" on.close={on.close()}>
    <form
      edits={edit @draft}
      key={drive.id}
      on.submit={
        await Server.drives.update(drive.id, form)
        await on.close()
      }
    >
      <DriveFields drive={edit @draft}/>
      <FormButtons submit="Save" on.cancel={on.close()}/>
    </form>
  </FormDialog>
}

view DriveFields(edit drive: Draft<Details>) {
  <Field
    label="Label on the drive"
    value={edit @drive.label}
    required
    autofocus
    autocomplete="off"
  />
  <Field label="Where it's kept" value={edit @drive.kept_by} autocomplete="off"/>
}
