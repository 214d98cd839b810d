// A day's credit notes and collections, by shop.
import calls
import fields
import extra/data_table
import ../../share/money { Naira, naira }
import ../../src/day_report { Dealing }
import ../../src/striking_out { Collection }
import ./form_parts { ReasonButton }

data DealingRow { id: Text, name: Text, note: Naira, collected: Naira }
DealingRow is fields.Fields

fn DealingRow.new(dealing: Dealing) -> DealingRow {
  Dealing { shop_id, name, note, collected } = dealing
  DealingRow { id: shop_id, name, note, collected }
}

pub view DealingsTable(day_id: Text, dealings: List<Dealing>, may_strike_out: Bool) {
  live has_buttons = may_strike_out and dealings.any(it => it.collected > 0)
  live columns = [
    data_table.column("name", "Shop", sortable: false, cell_class: "wrap"),
    data_table.column("note", "Credit note", sortable: false),
    data_table.column("collected", "Collected", sortable: false),
    data_table.actions_column("Strike out"),
  ].filter(column => @has_buttons or not column.is_actions)
  live table =
    data_table.table(dealings.map(it => DealingRow(it)), row => row.id, @columns, is_paged: false)

  <data_table.Table table={@table} label="Shops" class="dealings">
    view cell(row, field) {
      match field {
        "name" => "{row.name}"
        "note" => <AmountIfAny amount={row.note}/>
        "collected" => <AmountIfAny amount={row.collected}/>
        else => if row.collected > 0 {
          <StrikeOutButton
            shop={row.name}
            collection={Collection { day_id, shop_id: row.id, amount: row.collected }}
          />
        }
      }
    }
  </data_table.Table>
}

view AmountIfAny(amount: Naira) {
  if amount > 0 { "{naira(amount)}" } else { <span class="muted">"–"</span> }
}

view StrikeOutButton(shop: Str, collection: Collection) {
  live decision = calls.deciding_on(collection)

  <ReasonButton
    class="small"
    aria-label="Strike out the collection from {shop}"
    title="Strike out {naira(collection.amount)} from {shop}"
    detail="The shop still owes it, and this day's cash is worked out again. The driver can enter it again."
    question="What was wrong with it?"
    accept="Strike it out"
    on.send={await Server.striking_out.save(@decision.seen, value)}
  >
    "Strike out"
  </ReasonButton>
}
