// What the load, count and sales forms share. Each has a line for every product, and a running
// total that stays in view.
import editing { Draft }
import router
import time
import ../../share/figures { Cartons }
import ./words

pub view EntryHeading(title: Str, subject: Str, date: time.Date) {
  <title>{title}</title>
  <header><hgroup><h1>{title}</h1><p>"{subject} · {words.long_date(date)}"</p></hgroup></header>
}

pub view EntryLine(name: Str, note: Str, outcome: Str, is_wrong: Bool = false, children: view()) {
  <li>
    <div class="product">{name}<small>{note}</small></div>
    children()
    <output class.danger={is_wrong}>{outcome}</output>
  </li>
}

// A blank counts as none, so that nobody has to type a column of zeros.
pub view CartonField(label: Str, product: Str, edit cartons: Draft<Cartons?>) {
  <div class="cartons-field">
    <label>
      <small>{label}</small>
      <input
        aria-label="{label}: {product}"
        inputmode="numeric"
        placeholder="0"
        autocomplete="off"
        value={edit @cartons}
      />
    </label>
  </div>
}

pub view EntryFooter(total: Str, accept: Str, back: Href) {
  <footer class="entry-footer">
    <output>{total}</output>
    <button type="button" on.click={router.push(back)}>"Cancel"</button>
    <button class="primary">{accept}</button>
  </footer>
}
