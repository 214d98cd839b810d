// The forms on which a clerk records a van's load, and corrects it.
import editing { Draft }
import icons { Icon }
import router
import widgets/toasts
import ../../share/money { Naira, naira }
import ../../src/load_correction
import ../../src/loading { Choices, Driver, Loadable, LoadLine, NewLoad }
import ./entry_parts { CartonField, EntryFooter, EntryHeading, EntryLine }
import ./layout { Shell }

view LoadScreen(van_id: Text) at "/vans/{van_id}/load" in Shell {
  live choices = await Server.loading.choices(van_id)
  live drivers = await Server.loading.drivers()

  <title>"Load {@choices.van.name}"</title>
  <header>
    <h1>"Load {@choices.van.name} " <span class="plate">{@choices.van.plate}</span></h1>
  </header>
  if @choices.is_held {
    <p class="alert warning">
      "{@choices.van.name} can't load again until its last day is cleared."
    </p>
  } else if @choices.products.is_empty() or @drivers.is_empty() {
    <p class="empty">
      "A supervisor has to list a product and invite a driver before a van can load."
    </p>
  } else {
    <LoadForm van_id={van_id} choices={@choices} drivers={@drivers}/>
  }
}

// The van's last driver is suggested, if they're free.
fn empty_load(choices: Choices, drivers: [Driver]) -> NewLoad {
  usual = drivers.first_where(it => it.id == choices.last?.driver_id and not it.is_held)
  lines = choices.products.map(it => LoadLine { product_id: it.product_id, cartons: none })
  NewLoad { driver_id: usual?.id else "", lines }
}

view LoadForm(van_id: Text, choices: Choices, drivers: List<Driver>) {
  var draft = Draft<NewLoad>.blank().preset((edit new) => new.set(empty_load(choices, drivers)))

  fn repeat(last: NewLoad) {
    for i in 0..@draft.lines.size {
      product_id = @draft.lines[i].product_id.text()
      @draft.lines[i].cartons.set(
        last.lines.first_where(it => it.product_id == product_id)?.cartons
      )
    }
  }

  <form
    class="entry"
    edits={edit @draft}
    key={van_id}
    on.submit={
      _ = await Server.loading.send_out(van_id, form)
      toasts.show("{choices.van.name} is loaded.", kind: :success)
      router.push("/")
    }
  >
    <div class="entry-top">
      <div>
        <label>
          "Driver"
          <select value={edit @draft.driver_id} required>
            <option value="">"Choose a driver"</option>
            for driver in drivers {
              <option value={driver.id} disabled={driver.is_held}>
                if driver.is_held {
                  "{driver.name} (last day not cleared)"
                } else {
                  "{driver.name}"
                }
              </option>
            }
          </select>
        </label>
      </div>
      if choices.last is some(last) {
        <button type="button" on.click={repeat(last)}>
          <Icon name={icons.repeat}/>"Same as last time"
        </button>
      }
    </div>
    <LoadLines products={choices.products} lines={edit @draft.lines}/>
    <EntryFooter total={total(choices.products, @draft.lines)} accept="Send it out" back="/"/>
  </form>
}

view LoadCorrectionScreen(id: Text) at "/days/{id}/load" in Shell {
  live opened = await Server.load_correction.form(id)
  var draft = Draft.of(@opened.form.entry)

  <EntryHeading
    title="Correct {@opened.form.van}'s load"
    subject={@opened.form.driver}
    date={@opened.form.date}
  />
  <form
    class="entry"
    edits={edit @draft}
    key={id}
    on.submit={
      await Server.load_correction.save(id, form)
      router.push("/days/{id}")
    }
  >
    <p class="muted">"The driver will see what you've changed, in the day's history."</p>
    <LoadLines products={@opened.products} lines={edit @draft.lines}/>
    <EntryFooter
      total={total(@opened.products, @draft.lines)}
      accept="Save the load"
      back="/days/{id}"
    />
  </form>
}

view LoadLines(products: List<Loadable>, edit lines: Draft<List<LoadLine>>) {
  <ul class="entry-lines">
    for i, line in @lines {
      // A product can be taken off sale while this is open. Its line stays, so that it can be
      // emptied.
      product = product_of(products, line)
      name = product?.name else "No longer on sale"
      note = if product is some(it) { "{naira(it.price)} a carton" } else { "Leave this empty." }
      <EntryLine name={name} note={note} outcome={naira(worth(products, line))}>
        <CartonField label="Cartons" product={name} cartons={edit @lines[i].cartons}/>
      </EntryLine>
    }
  </ul>
}

fn product_of(products: [Loadable], line: Draft<LoadLine>) -> Loadable? {
  products.first_where(it => it.product_id == line.product_id.text())
}

fn worth(products: [Loadable], line: Draft<LoadLine>) -> Naira {
  product = product_of(products, line) else return 0
  product.price * (line.cartons.value() else 0)
}

fn total(products: [Loadable], lines: Draft<List<LoadLine>>) -> Text {
  cartons = lines.sum(line => Int(line.cartons.value() else 0))
  "{cartons.with_noun("carton", "cartons")}, worth {naira(lines.sum(line => worth(products, line)))}"
}
