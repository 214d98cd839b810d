// The products whose price on a day isn't the list's, for a supervisor who may correct them.
import calls
import ../../share/money { naira }
import ../../src/price_correction { Prices }
import ./form_parts { ReasonButton }

pub view PriceDifferences(differences: List<Prices>) {
  if differences.is_empty() { return }
  <section>
    <h2>"Prices that differ from the list"</h2>
    <ul class="list price-differences">
      for prices in differences { <Difference prices={prices}/> }
    </ul>
  </section>
}

view Difference(prices: Prices) {
  live decision = calls.deciding_on(prices)

  <li>
    <div>
      {prices.name}
      <small>"{naira(prices.on_day)} on this day, {naira(prices.listed)} on the list"</small>
    </div>
    <ReasonButton
      class="small"
      aria-label="Correct the price of {prices.name}"
      title="Correct {prices.name} from {naira(prices.on_day)} to {naira(prices.listed)}"
      detail="This day's sales and shortages are worked out again. No other day changes."
      question="What was wrong with it?"
      accept="Correct it"
      on.send={await Server.price_correction.save(@decision.seen, value)}
    >
      "Correct the price"
    </ReasonButton>
  </li>
}
