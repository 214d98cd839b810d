// What the forms share.
import widgets/dialog
import ../../src/day { Reason }

// An input and its label. If what's typed is refused, Stet puts the reason after the label, inside
// the div.
pub view Field(label: Str, ...input) {<div><label>{label} <input .../></label></div>}

// The frame of every dialog that has a form. Its caller gives the form's `on.submit`, which saves
// and then closes it. A screen reader calls it by its `label`, or else by its title.
pub view FormDialog(
  title: Str,
  accept: Str,
  detail: Str = "",
  label: Str? = none,
  children: view(),
  on.close,
  ...form,
) {
  <dialog.Dialog aria-label={label else title} on.close={on.close()}>
    <form ...>
      <h2>{title}</h2>
      if not detail.is_empty() { <p class="muted">{detail}</p> }
      children()
      <footer>
        <button type="button" on.click={on.close()}>"Cancel"</button>
        <button class="primary">{accept}</button>
      </footer>
    </form>
  </dialog.Dialog>
}

// A button that asks why something is being done, and closes its dialog once that has been sent.
// If the button stops being offered meanwhile, the dialog stays, so that its refusal can say why.
pub view ReasonButton(
  title: Str,
  question: Str,
  accept: Str,
  detail: Str = "",
  is_offered: Bool = true,
  children: view(),
  on.send: Reason,
  ...button,
) {
  var is_asking = false

  fn send(reason: Reason) {
    await on.send(reason)
    @is_asking = false
  }

  if is_offered {
    <button on.click={@is_asking = true} ...>children()</button>
  }
  if @is_asking {
    // allow(unchecked-edit): a reason always starts empty, and replaces nothing
    <FormDialog
      title={title}
      accept={accept}
      detail={detail}
      on.submit={await send(form)}
      on.close={@is_asking = false}
    >
      <div><label>{question} <textarea name="reason" required autofocus></textarea></label></div>
    </FormDialog>
  }
}
