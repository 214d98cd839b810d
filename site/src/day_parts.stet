// The pieces that show a day wherever it's listed.
import ../../share/money { Naira, naira }
import ../../src/day { Stage }
import ../../src/summary { Summary }
import ./words

pub view StageBadge(stage: Stage) {
  <span class="badge stage {tone(stage)}">{words.stage(stage)}</span>
}

table tone(stage: Stage) -> Literal {
  :on_road                        => "hue-1"
  :mismatched or :awaiting_ruling => "danger"
  :ready_to_clear                 => "success"
  :cleared                        => ""
  else                            => "warning"
}

// The two figures that matter most at this point in the day.
pub view KeyFigures(day: Summary) {
  <dl class="key-figures">
    if day.stock_short is some(stock) and day.cash_short is some(cash) {
      <ShortFigure label="Stock" short={stock}/>
      <ShortFigure label="Cash" short={cash}/>
    } else {
      <div><dt>"Cartons"</dt><dd>{day.cartons.with_commas()}</dd></div>
      <div><dt>"Worth"</dt><dd>{naira(day.load_value)}</dd></div>
    }
  </dl>
}

view ShortFigure(label: Str, short: Naira) {
  <div>
    <dt>{label}</dt>
    if short > 0 { <dd class="danger">"{naira(short)} short"</dd> } else { <dd>"No shortage"</dd> }
  </div>
}

// Leads to what the day needs from the person who is looking, if it needs anything.
pub view NextLink(day: Summary, ...a) {
  action = day.next else return
  <a href={words.address(day.id, action)} aria-label="{words.action(action)}: {day.van}" ...>
    {words.action(action)}
  </a>
}
