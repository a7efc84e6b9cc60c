// The producer's forms for the cast.
import ../../src/cast
import ./form_dialog { FormButtons, FormDialog }
import ./layout { Field }

pub view NewActorDialog(on.close) {
  <FormDialog title="Add an actor" on.close={on.close()}>
    <form
      on.submit={
        _ = await Server.cast.add(form)
        form.reset()
        await on.close()
      }
    >
      <Field label="Name" name="name" required autofocus autocomplete="off"/>
      <Field label="Character" name="character" autocomplete="off"/>
      <FormButtons submit="Add to the cast" on.cancel={on.close()}/>
    </form>
  </FormDialog>
}
