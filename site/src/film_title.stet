// The film's title, which the producer can press to change.
import editing { Draft }
import icons { Icon }
import ../../share/entries { Caption }
import ../../src/title
import ./form_dialog { FormButtons, FormDialog }
import ./layout { Field }

pub view FilmTitle(may_plan: Bool) {
  live saved = Server.title.get()
  var is_editing = false

  text = @saved else return

  if may_plan {
    <button class="link film-title" on.click={@is_editing = true}>
      if text.is_blank() { "Name the film" } else { "{text}" }
      <Icon name={icons.pencil}/>
    </button>
  } else {
    <p>{text}</p>
  }
  if @is_editing {
    <TitleDialog saved={text} on.close={@is_editing = false}/>
  }
}

view TitleDialog(saved: Caption, on.close) {
  var draft = Draft.of(saved)

  <FormDialog title="Name the film" on.close={on.close()}>
    <form
      edits={edit @draft}
      key={1}
      on.submit={
        await Server.title.set(form)
        await on.close()
      }
    >
      <Field label="Title" value={edit @draft} autofocus autocomplete="off"/>
      <FormButtons submit="Save" on.cancel={on.close()}/>
    </form>
  </FormDialog>
}
