// The buttons for a day as a whole. The server says which of them this person may use.
import calls
import icons { Icon }
import widgets/dialog
import ../../share/money { naira }
import ../../src/clearing
import ../../src/day { Action }
import ../../src/day_report { DayReport }
import ./form_parts { ReasonButton }
import ./words

pub view DayActions(report: DayReport) {
  (figures, stage) = (report.standing.figures, report.standing.stage)
  is_counted = figures.count is not none and stage is not :awaiting_recount

  <FormLink report={report} action={:correct_load} label="Correct the load"/>
  <FormLink
    report={report}
    action={:count}
    label={if is_counted { "Correct the count" } else { "Count the van" }}
  />
  <FormLink
    report={report}
    action={:enter_sales}
    label={if figures.sales is none { "Enter the sales" } else { "Correct the sales" }}
  />
  if report.actions.has(:send_back) { <SendBackButton report={report}/> }
  if report.actions.has(:go_on_without_driver) { <AbsentDriverButton report={report}/> }
  if report.actions.has(:clear) { <ClearButton report={report}/> }
}

view FormLink(report: DayReport, action: Action, label: Str) {
  if report.actions.has(action) {
    <a
      class="button"
      class.primary={report.summary.next == action}
      href={words.address(report.summary.id, action)}
    >
      {label}
    </a>
  }
}

view SendBackButton(report: DayReport) {
  live decision = calls.deciding_on(report.standing)

  <ReasonButton
    title="Send this day back"
    detail="A clerk counts it again. Any answers and rulings are withdrawn, and the driver answers afresh."
    question="What should be checked?"
    accept="Send it back"
    on.send={await Server.clearing.send_back(@decision.seen, value)}
  >
    "Send back for a recount"
  </ReasonButton>
}

view AbsentDriverButton(report: DayReport) {
  live decision = calls.deciding_on(report.standing)

  <ReasonButton
    title="Go on without {report.summary.driver}"
    detail="If the sales are missing, what didn't come back is taken as sold. You'll then rule on each shortage that has no answer."
    question="Why can't they answer?"
    accept="Go on"
    on.send={await Server.clearing.go_on_without_driver(@decision.seen, value)}
  >
    "Go on without the driver"
  </ReasonButton>
}

view ClearButton(report: DayReport) {
  live decision = calls.deciding_on(report.standing)
  live cost = match report.charges_due {
    some(amount) if amount > 0 => "will be charged {naira(amount)}"
    else => "won't be charged anything"
  }

  <button
    class="primary"
    on.click={
      detail = "{report.summary.driver} {@cost}. A cleared day can't be changed."
      if await dialog.confirm(
        "Clear {report.summary.van}'s day?",
        detail: detail,
        accept: "Clear it",
      ) {
        await Server.clearing.clear(@decision.seen)
      }
    }
  >
    <Icon name={icons.check}/>"Clear the day"
  </button>
}
