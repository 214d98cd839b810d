// What the forms share.
import widgets/dialog
import ../../src/day { Reason }

// An input and its label. If what's typed is refused, Stet puts the reason after the label, inside
// the div.
pub view Field(label: Str, ...input) {<div><label>{label} <input .../></label></div>}

pub view FormButtons(accept: Str, on.cancel) {
  <footer>
    <button type="button" on.click={on.cancel()}>"Cancel"</button>
    <button class="primary">{accept}</button>
  </footer>
}

// Asks why something is being done. It closes once that has been sent.
pub view ReasonDialog(
  title: Str,
  question: Str,
  accept: Str,
  detail: Str = "",
  on.send: Reason,
  on.close,
) {
  fn send(reason: Reason) {
    await on.send(reason)
    await on.close()
  }

  <dialog.Dialog aria-label={title} on.close={on.close()}>
    <form on.submit={await send(form)}>
      <h2>{title}</h2>
      if not detail.is_empty() { <p class="muted">{detail}</p> }
      <div><label>{question} <textarea name="reason" required autofocus></textarea></label></div>
      <FormButtons accept={accept} on.cancel={on.close()}/>
    </form>
  </dialog.Dialog>
}
