// What each driver owes, for supervisors.
import fields
import extra/data_table
import ../../share/money { Naira, naira }
import ../../src/debts { Balance }
import ./layout { Shell }
import ./number_parts { Loss, Stat }

data DebtRow { id: Text, name: Text, charged: Naira, repaid: Naira, owed: Naira }
DebtRow is fields.Fields

fn DebtRow.new(balance: Balance) -> DebtRow {
  Balance { driver_id, name, charged, repaid, owed } = balance
  DebtRow { id: driver_id, name, charged, repaid, owed }
}

view DebtsScreen() at "/debts" in Shell {
  live balances = await Server.debts.balances()
  live columns = [
    data_table.column("name", "Driver", cell_class: "wrap"),
    data_table.column("charged", "Charged"),
    data_table.column("repaid", "Repaid"),
    data_table.column("owed", "Owes", cell_class: "card-top"),
  ]
  live table =
    data_table.table(@balances.map(it => DebtRow(it)), row => row.id, @columns, is_paged: false)

  <title>"Debts"</title>
  <header>
    <hgroup>
      <h1>"Debts"</h1>
      <p>"A shortage is charged when its day is cleared. Open a driver to record a repayment."</p>
    </hgroup>
  </header>
  <DebtTotals charged={@balances.sum(it => it.charged)} repaid={@balances.sum(it => it.repaid)}/>
  <data_table.Table table={@table} label="Debts" empty="Nobody has been charged anything.">
    view cell(row, field) {
      match field {
        "name" => <a class="row-link" href="/debts/{row.id}">{row.name}</a>
        "charged" => "{naira(row.charged)}"
        "repaid" => "{naira(row.repaid)}"
        else => <Loss amount={row.owed}/>
      }
    }
  </data_table.Table>
}

pub view DebtTotals(charged: Naira, repaid: Naira) {
  <dl class="stats">
    <Stat label="Still owed" figure={naira(charged - repaid)} is_bad={charged > repaid}/>
    <Stat label="Charged in all" figure={naira(charged)}/>
    <Stat label="Repaid" figure={naira(repaid)}/>
  </dl>
}
