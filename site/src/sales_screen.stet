// The form on which a driver enters what they've sold and collected.
import editing { Draft }
import router
import ../../share/figures { Figures, Tally, total_of }
import ../../share/money { Naira, naira }
import ../../src/sales { SalesLine }
import ../../src/shops
import ./entry_parts { CartonField, EntryFooter, EntryHeading, EntryLine }
import ./layout { Shell }
import ./shop_amounts { ShopAmounts, typed_total }

view SalesScreen(id: Text) at "/days/{id}/sales" in Shell {
  live day_form = await Server.sales.form(id)
  live listed = await Server.shops.names()
  var draft = Draft.of(@day_form.entry)
  live credit = total_of(@day_form.figures.notes())
  live due = @draft.lines.sum(line => worth(@day_form.figures, line))
    + typed_total(@draft.collections)
    - @credit
  live total = "{naira(@due)} due"
    + if @credit > 0 { ", after {naira(@credit)} on credit" } else { "" }

  <EntryHeading title="Your sales" subject={@day_form.van} date={@day_form.date}/>
  <form
    class="entry"
    edits={edit @draft}
    key={id}
    on.submit={
      await Server.sales.save(id, form)
      router.push("/days/{id}")
    }
  >
    <ul class="entry-lines">
      for i, line in @draft.lines {
        tally = typed_tally(@day_form.figures, line) else continue
        <EntryLine
          name={tally.name}
          note={note(tally)}
          outcome={
            if tally.short() < 0 {
              "{-tally.short()} too many"
            } else {
              naira(tally.price * tally.sold)
            }
          }
          is_wrong={tally.short() < 0}
        >
          <CartonField label="Sold" product={tally.name} cartons={edit @draft.lines[i].sold}/>
        </EntryLine>
      }
    </ul>
    <hgroup>
      <h2>"Collections"</h2>
      <p>"Enter what each shop paid toward its old debt, and not for today's cartons."</p>
    </hgroup>
    <ShopAmounts label="Collected" shops={@listed} lines={edit @draft.collections}/>
    <EntryFooter total={@total} accept="Save the sales" back="/days/{id}"/>
  </form>
}

// A product's tally, as it would be with what has been typed.
fn typed_tally(saved: Figures, line: Draft<SalesLine>) -> Tally? {
  product_id = line.product_id.text()
  Tally {
    ..saved.tally(product_id, try saved.load.get(product_id)),
    sold: line.sold.value() else 0,
  }
}

fn worth(saved: Figures, line: Draft<SalesLine>) -> Naira {
  tally = typed_tally(saved, line) else return 0
  tally.price * tally.sold
}

fn note(tally: Tally) -> Text {
  back = tally.returned + tally.damaged
  "{tally.loaded} loaded at {naira(tally.price)}"
    + if back > 0 { ", {back} counted back" } else { "" }
}
