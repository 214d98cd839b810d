// One van's day: where it stands, its stock and its cash, and all that has happened to it.
import ../../share/depot_time { depot_deadline }
import ../../src/day { Stage }
import ../../src/day_report { DayReport, Happening }
import ./carton_table { CartonTable }
import ./day_actions { DayActions }
import ./day_parts { StageBadge }
import ./dealings_table { DealingsTable }
import ./layout { Shell }
import ./price_differences { PriceDifferences }
import ./reckoning { CashCard, StockCard }
import ./words

view DayScreen(id: Text) at "/days/{id}" in Shell {
  live report = await Server.day_report.of(id)
  live day = @report.summary

  <title>"{@day.van}, {words.short_date(@day.date)}"</title>
  <header>
    <hgroup>
      <h1>{@day.van} " " <span class="plate">{@day.plate}</span></h1>
      <p>"{@day.driver} · {words.long_date(@day.date)}"</p>
    </hgroup>
    <StageBadge stage={@day.stage}/>
  </header>
  <Progress report={@report}/>
  <div class="reckoning">
    <StockCard report={@report}/>
    <CashCard report={@report}/>
  </div>
  <section>
    <h2>"Cartons"</h2>
    <CartonTable figures={@report.standing.figures}/>
  </section>
  if not @report.dealings.is_empty() {
    <section>
      <h2>"Shops"</h2>
      <DealingsTable
        day_id={id}
        dealings={@report.dealings}
        may_strike_out={@report.actions.has(:strike_out)}
      />
    </section>
  }
  <PriceDifferences differences={@report.prices_to_correct}/>
  <section>
    <h2>"History"</h2>
    <History happenings={@report.history}/>
  </section>
}

view Progress(report: DayReport) {
  (figures, stage) = (report.standing.figures, report.standing.stage)

  <div class="card progress">
    <ol>
      <Step label="Loaded" is_done={true}/>
      <Step label="Sales in" is_done={not figures.lacks_sales()}/>
      <Step label="Counted" is_done={figures.count is not none and stage is not :awaiting_recount}/>
      <Step label="Settled" is_done={stage is :ready_to_clear | :cleared}/>
      <Step label="Cleared" is_done={stage is :cleared}/>
    </ol>
    <div class="row">
      <p role="status">{explanation(stage)}</p>
      <DayActions report={report}/>
    </div>
    if report.may_go_on_from is some(deadline) {
      <TimeToAnswer driver={report.summary.driver} deadline={deadline}/>
    }
  </div>
}

view TimeToAnswer(driver: Str, deadline: Moment) {
  // Nothing is saved when the time runs out, so only asking again brings the button.
  task ask_again {
    loop {
      await sleep(1m)
      Server.refresh()
    }
  }

  <p class="muted">
    "If {driver} doesn't answer, you can go on without them from {depot_deadline(deadline)}."
  </p>
}

view Step(label: Str, is_done: Bool) {
  <li class.done={is_done}>
    {label}
    if not is_done { <span class="sr-only">" (not yet)"</span> }
  </li>
}

table explanation(stage: Stage) -> Str {
  :on_road          => "When the van is back, the driver enters the sales and a clerk counts it."
  :awaiting_count   => "The sales are in. A clerk has to count the returns and the money."
  :awaiting_recount => "A supervisor has sent this day back. A clerk has to count it again."
  :awaiting_sales   => "The van has been counted. The driver has to enter the sales."
  :mismatched       => "More is sold and counted back than was loaded. One of the figures is wrong."
  :awaiting_answer  => "Something is short. The driver has to accept or contest it."
  :awaiting_ruling  => "A shortage is in dispute. Nothing is charged until a supervisor rules."
  :ready_to_clear   => "Everything is settled. The van can load once a supervisor clears the day."
  :cleared          => "This day is cleared, and can't be changed."
}

view History(happenings: List<Happening>) {
  <ol class="history">
    for i, happening in happenings key i {
      <li>
        <strong>{happening.what}</strong>
        if not happening.detail.is_empty() { <p>{happening.detail}</p> }
        <small class="muted">"{happening.who} · {words.moment(happening.at)}"</small>
      </li>
    }
  </ol>
}
