// What has been said about one shortage, with the buttons to answer it or rule on it.
import calls
import widgets/dialog
import ../../share/figures { Kind }
import ../../share/money { Naira, naira }
import ../../src/day { Response }
import ../../src/day_report { DayReport }
import ../../src/shortages { Outcome, Shortage }
import ./form_parts { Field, FormDialog, ReasonButton }

pub view Settlement(report: DayReport, kind: Kind) {
  live shortage = Shortage {
    day_id: report.standing.id,
    kind,
    figures: report.standing.figures,
    response: if kind is :stock { report.standing.stock } else { report.standing.cash },
  }

  short = report.sheet?.shortage(kind) else return

  if short == 0 { return }
  <div class="settlement">
    if @shortage.response is some(response) {
      <Said response={response} short={short} is_cleared={report.standing.stage is :cleared}/>
    } else if report.actions.has(:answer(kind)) {
      <AnswerButtons shortage={@shortage} short={short}/>
    } else {
      <p class="muted">"{report.summary.driver} hasn't answered yet."</p>
    }
    if report.actions.has(:rule(kind)) { <RuleButton shortage={@shortage} short={short}/> }
  </div>
}

view Said(response: Response, short: Naira, is_cleared: Bool) {
  charged = if is_cleared { "was charged" } else { "will be charged" }

  match response.answer {
    :accepted => <p><strong>"Accepted."</strong> " {naira(short)} {charged}."</p>
    :contested(reason) => <p><strong>"Contested:"</strong> " “{reason}”"</p>
    :absent(reason) => <p><strong>"No answer from the driver:"</strong> " “{reason}”"</p>
  }
  if response.ruling is some(ruling) {
    <p><strong>"Ruling:"</strong> " “{ruling.reason}”"</p>
    <p>
      <strong>
        if ruling.charge == 0 { "Waived." } else { "{naira(ruling.charge)} {charged}." }
      </strong>
    </p>
  } else if response.answer is not :accepted {
    <p class="muted">"Nothing is charged before a ruling."</p>
  }
}

view AnswerButtons(shortage: Shortage, short: Naira) {
  live decision = calls.deciding_on(shortage)
  live name = "the {shortage.kind.name} shortage"

  <p>"Do you agree? If you contest it, nothing is charged until a supervisor has ruled."</p>
  <div class="row">
    <button
      aria-label="Accept {@name}"
      on.click={
        detail = "It will be charged to you when the day is cleared, and you can't take this back."
        if await dialog.confirm(
          "Accept {@name} of {naira(short)}?",
          detail: detail,
          accept: "Accept",
        ) {
          await Server.shortages.accept(@decision.seen)
        }
      }
    >
      "Accept"
    </button>
    <ReasonButton
      aria-label="Contest {@name}"
      title="Contest {@name} of {naira(short)}"
      question="What happened?"
      accept="Send to the supervisor"
      on.send={await Server.shortages.contest(@decision.seen, value)}
    >
      "Contest"
    </ReasonButton>
  </div>
}

table describe(outcome: Outcome) -> Str {
  :uphold => "The driver pays it all"
  :reduce => "The driver pays a part"
  :waive  => "The driver pays nothing"
}

view RuleButton(shortage: Shortage, short: Naira) {
  live has_ruling = shortage.response?.ruling is not none
  live label = if @has_ruling {
    "Change the {shortage.kind.name} ruling"
  } else {
    "Rule on the {shortage.kind.name} shortage"
  }

  var is_open = false

  <div class="row">
    <button class.primary={not @has_ruling} on.click={@is_open = true}>{@label}</button>
  </div>
  if @is_open {
    <RulingDialog shortage={shortage} short={short} on.close={@is_open = false}/>
  }
}

view RulingDialog(shortage: Shortage, short: Naira, on.close) {
  live decision = calls.deciding_on(shortage)
  var is_reducing = false

  <FormDialog
    title="Rule on the {shortage.kind.name} shortage of {naira(short)}"
    label="Ruling"
    accept="Give the ruling"
    on.submit={
      await Server.shortages.rule(@decision.seen, form)
      await on.close()
    }
    on.close={on.close()}
  >
    <fieldset>
      for outcome in Outcome.all {
        <label>
          <input
            type="radio"
            name="outcome"
            value={outcome.name}
            required
            on.change={@is_reducing = outcome is :reduce}
          />
          {describe(outcome)}
        </label>
      }
    </fieldset>
    <fieldset name="part">
      if @is_reducing {
        <Field label="Their part (₦)" name="part" inputmode="decimal" autocomplete="off"/>
      }
    </fieldset>
    <div>
      <label>
        "Your reason, which the driver will see" <textarea name="reason" required></textarea>
      </label>
    </div>
  </FormDialog>
}
