// The buttons for a day as a whole. The server says which of them this person may use.
import ../../src/day { Action }
import ../../src/day_report { DayReport }
import ./words

pub view DayActions(report: DayReport) {
  (figures, stage) = (report.standing.figures, report.standing.stage)
  is_counted = figures.count is not none and stage is not :awaiting_recount

  <FormLink report={report} action={:correct_load} label="Correct the load"/>

  <FormLink
    report={report}
    action={:count}
    label={if is_counted { "Correct the count" } else { "Count the van" }}
  />
  <FormLink
    report={report}
    action={:enter_sales}
    label={if figures.sales is none { "Enter the sales" } else { "Correct the sales" }}
  />
}

view FormLink(report: DayReport, action: Action, label: Str) {
  if report.actions.has(action) {
    <a
      class="button"
      class.primary={report.summary.next == action}
      href={words.address(report.summary.id, action)}
    >
      {label}
    </a>
  }
}
