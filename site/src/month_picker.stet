// Steps through the months, on a screen that has `month` in its address.
import icons { Icon }
import time
import ./words

pub view MonthPicker(month: time.YearMonth, is_latest: Bool, on.choose: time.YearMonth?) {
  <div class="row month">
    <button class="icon" aria-label="Previous month" on.click={on.choose(month.plus_months(-1))}>
      <Icon name={icons.chevron_left}/>
    </button>
    <strong>{words.month(month)}</strong>
    <button
      class="icon"
      aria-label="Next month"
      disabled={is_latest}
      on.click={on.choose(month.plus_months(1))}
    >
      <Icon name={icons.chevron_right}/>
    </button>
  </div>
}
