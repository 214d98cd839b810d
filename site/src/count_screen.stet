// The form on which a clerk counts what a van has brought back.
import editing { Draft }
import router
import ../../share/figures { Loaded }
import ../../share/money { Naira, naira }
import ../../src/counting { CountLine }
import ../../src/shops
import ./entry_parts { CartonField, EntryFooter, EntryHeading, EntryLine }
import ./form_parts { Field }
import ./layout { Shell }
import ./shop_amounts { ShopAmounts, typed_total }

view CountScreen(id: Text) at "/days/{id}/count" in Shell {
  live opened = await Server.counting.form(id)
  live listed = await Server.shops.names()
  live day_form = @opened.form
  var draft = Draft.of(@day_form.entry)
  live handed_in: Naira = (@draft.cash.value() else 0) + (@draft.transfers.value() else 0)
  live credit = typed_total(@draft.notes)
  live total = "{naira(@handed_in)} handed in"
    + if @credit > 0 { ", {naira(@credit)} on credit" } else { "" }

  <EntryHeading title="Count {@day_form.van}" subject={@day_form.driver} date={@day_form.date}/>
  if @opened.request is some((who, why)) {
    <p class="alert warning entry">"{who} sent this day back: “{why}”"</p>
  }
  <form
    class="entry"
    edits={edit @draft}
    key={id}
    on.submit={
      await Server.counting.save(id, form)
      router.push("/days/{id}")
    }
  >
    <hgroup>
      <h2>"Cartons"</h2>
      <p>"Count each carton once: as returned if it's fit to sell, and otherwise as damaged."</p>
    </hgroup>
    <ul class="entry-lines">
      for i, line in @draft.lines {
        loaded = @day_form.figures.load.get(line.product_id.text()) else continue
        <CountedLine loaded={loaded} line={edit @draft.lines[i]}/>
      }
    </ul>
    <h2>"Money"</h2>
    <div class="columns">
      <Field label="Cash (₦)" value={edit @draft.cash} inputmode="decimal" autocomplete="off"/>
      <Field
        label="Transfers and POS (₦)"
        value={edit @draft.transfers}
        inputmode="decimal"
        autocomplete="off"
        placeholder="0"
      />
    </div>
    <hgroup>
      <h2>"Credit notes"</h2>
      <p>"Enter what each shop has signed for and left unpaid."</p>
    </hgroup>
    <ShopAmounts label="Note" shops={@listed} lines={edit @draft.notes}/>
    <EntryFooter total={@total} accept="Save the count" back="/days/{id}"/>
  </form>
}

view CountedLine(loaded: Loaded, edit line: Draft<CountLine>) {
  live not_back: Int =
    loaded.cartons - (@line.returned.value() else 0) - (@line.damaged.value() else 0)

  <EntryLine
    name={loaded.name}
    note="{loaded.cartons} loaded"
    outcome={if @not_back < 0 { "{-@not_back} too many" } else { "{@not_back} not back" }}
    is_wrong={@not_back < 0}
  >
    <CartonField label="Returned" product={loaded.name} cartons={edit @line.returned}/>
    <CartonField label="Damaged" product={loaded.name} cartons={edit @line.damaged}/>
  </EntryLine>
}
