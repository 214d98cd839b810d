// A day's two reconciliations, each on a card of its own.
import icons { Icon }
import ../../share/figures { Tally }
import ../../share/money { Naira, naira }
import ../../src/day_report { DayReport }
import ./settlement { Settlement }

// What can become of a loaded carton.
table Fate | label: Str {
  sold     | "Sold"
  returned | "Returned"
  damaged  | "Damaged"
  short    | "Short"
}

fn cartons(tallies: [Tally], fate: Fate) -> Int {
  tallies.sum(tally => match fate {
    :sold => Int(tally.sold)
    :returned => Int(tally.returned)
    :damaged => Int(tally.damaged)
    :short => tally.short()
  })
}

pub view StockCard(report: DayReport) {
  <section class="card stock" aria-label="Stock">
    <header>
      <h2><Icon name={icons.package}/>"Stock"</h2>
      <Verdict short={report.sheet?.shortage(:stock)}/>
    </header>
    <dl class="sums">
      <Sum label="Cartons loaded" figure={report.summary.cartons.with_commas()}/>
      if report.sheet is some(sheet) {
        for fate in Fate.all {
          <Sum
            class="key fate-{fate.name}"
            label={fate.label}
            figure={cartons(sheet.tallies, fate).with_commas()}
          />
        }
      } else {
        <Sum label="Worth" figure={naira(report.summary.load_value)}/>
      }
    </dl>
    if report.sheet is some(sheet) {
      <FateBar tallies={sheet.tallies}/>
      <ul class="missing">
        for tally in sheet.tallies if tally.short() > 0 {
          <li>
            "{tally.short().with_noun("carton", "cartons")} of {tally.name}, at {naira(tally.price)}"
          </li>
        }
      </ul>
    }
    <Settlement report={report} kind={:stock}/>
  </section>
}

// The whole bar is the load, so each carton is in it just once.
view FateBar(tallies: List<Tally>) {
  <div class="fate-bar" aria-hidden="true">
    for fate in Fate.all if cartons(tallies, fate) > 0 {
      <span class="fate-{fate.name}" style.flex-grow="{cartons(tallies, fate)}"></span>
    }
  </div>
}

pub view CashCard(report: DayReport) {
  <section class="card cash" aria-label="Cash">
    <header>
      <h2><Icon name={icons.banknote}/>"Cash"</h2>
      <Verdict short={report.sheet?.shortage(:cash)}/>
    </header>
    if report.standing.figures.count is some(count) {
      <dl class="sums">
        if report.sheet is some(sheet) {
          <Sum label="Due for the sales" figure={naira(sheet.due)}/>
          if sheet.collected > 0 or sheet.credit > 0 {
            <Sum label="Collected from shops" figure={naira(sheet.collected)}/>
            <Sum label="Credit notes" figure={naira(-sheet.credit)}/>
            <Sum class="total" label="To hand in" figure={naira(sheet.to_hand_in())}/>
          }
        }
        <Sum label="Cash" figure={naira(count.cash)}/>
        <Sum label="Transfers and POS" figure={naira(count.transfers)}/>
        <Sum class="total" label="Handed in" figure={naira(count.cash + count.transfers)}/>
      </dl>
    } else {
      <p class="muted">"No money has been counted yet."</p>
    }
    if report.sheet?.cash_over() is some(over) and over > 0 {
      <p class="alert warning">"That's {naira(over)} over. It doesn't pay for missing cartons."</p>
    }
    <Settlement report={report} kind={:cash}/>
  </section>
}

view Verdict(short: Naira?) {
  if short is some(amount) {
    if amount > 0 {
      <p class="verdict danger">"{naira(amount)} short"</p>
    } else {
      <p class="verdict success">"No shortage"</p>
    }
  } else {
    <p class="verdict muted">"Not known yet"</p>
  }
}

view Sum(label: Str, figure: Str, ...div) {<div ...><dt>{label}</dt><dd>{figure}</dd></div>}
