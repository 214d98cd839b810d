// What a driver's statement and a shop's have in common.
import ../../share/money { Naira, naira }
import ../../src/day { Reason }
import ./form_parts { Field, FormDialog, ReasonButton }

// Money that's paid is shown as taken off the debt, and is struck through once it's canceled.
pub view LineAmount(amount: Naira, adds_to_debt: Bool, is_canceled: Bool) {
  if adds_to_debt {
    <strong class="number">{naira(amount)}</strong>
  } else if is_canceled {
    <del class="number muted">{naira(-amount)}</del>
  } else {
    <strong class="number success">{naira(-amount)}</strong>
  }
}

// `noun` is what the line is called, as in "payment", and `debtor` is who paid, as in "shop".
pub view CancelLineButton(
  noun: Str,
  debtor: Str,
  amount: Naira,
  is_offered: Bool,
  on.send: Reason,
) {
  title = "Cancel the {noun} of {naira(amount)}"

  <ReasonButton
    class="ghost small"
    aria-label={title}
    is_offered={is_offered}
    title={title}
    detail="It stays on the statement, and the {debtor} owes that amount again."
    question="What was wrong with it?"
    accept="Cancel the {noun}"
    on.send={await on.send(value)}
  >
    "Cancel"
  </ReasonButton>
}

// Asks for an `amount` and its `means`, whose options are the children.
pub view MoneyReceivedDialog(
  label: Str,
  debtor: Str,
  owed: Naira,
  amount_label: Str,
  detail: Str = "",
  children: view(),
  on.close,
  ...FormDialog,
) {
  <FormDialog
    title="{debtor} owes {naira(owed)}"
    label={label}
    detail={detail}
    accept="Record it"
    on.close={on.close()}
    ...
  >
    <Field
      label={amount_label}
      name="amount"
      inputmode="decimal"
      autocomplete="off"
      required
      autofocus
    />
    <label>"How" <select name="means">children()</select></label>
  </FormDialog>
}
