// The producer's forms for a shooting day.
import editing { Draft }
import text_search
import widgets/combobox { Option }
import ../../share/dates
import ../../src/day_sheets { DaySheet }
import ../../src/scenes
import ../../src/schedule { ListedDay }
import ./form_dialog { FormButtons, FormDialog }
import ./layout { Field }
import ./loss_warnings { WithWarning }

pub view NewDayDialog(on.close) {
  <FormDialog title="Add a day" on.close={on.close()}>
    <form
      on.submit={
        _ = await Server.schedule.add(form)
        form.reset()
        await on.close()
      }
    >
      <Field label="Date" name="date" type="date" required autofocus/>
      <FormButtons submit="Add the day" on.cancel={on.close()}/>
    </form>
  </FormDialog>
}

pub view RedateDialog(day: ListedDay, on.close) {
  var draft = Draft.of(day.date)

  <FormDialog title="Redate {dates.describe(day.date)}" on.close={on.close()}>
    <form
      edits={edit @draft}
      key={day.id}
      on.submit={
        await Server.schedule.redate(day.id, form)
        await on.close()
      }
    >
      <Field label="New date" type="date" value={edit @draft} required autofocus/>
      <WithWarning
        loss={:date(day.id, @draft.value() else day.date)}
        accept="Redate it"
        on.cancel={on.close()}
      />
    </form>
  </FormDialog>
}

pub view AddScenesDialog(sheet: DaySheet, on.add: List<Text>, on.close) {
  var chosen = List<Option>()
  var search = ""
  live all = Server.scenes.list()
  live options = @all.map(rows => {
    others = rows.filter(row => not sheet.scenes.any(it => it.id == row.id))
    labeled =
      others.map(row => Option { value: row.id, label: "{row.number} {row.heading}".trim() })
    labeled.filter(option => text_search.contains(option.label, @search))
  })

  <FormDialog title="Add scenes to {dates.describe(sheet.day.date)}" on.close={on.close()}>
    <form
      on.submit={
        await on.add(@chosen.map(option => option.value))
        await on.close()
      }
    >
      <combobox.MultiSelect
        aria-label="Scenes to add"
        placeholder="A scene's number or heading"
        autofocus
        chosen={@chosen}
        options={@options}
        on.search={@search = value}
        on.change={@chosen = value}
      />
      <footer>
        <button type="button" on.click={on.close()}>"Cancel"</button>
        <button class="primary" disabled={@chosen.is_empty()}>"Add to the day"</button>
      </footer>
    </form>
  </FormDialog>
}
