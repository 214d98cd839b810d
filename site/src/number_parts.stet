// How a number is shown in a table, or among the totals at the top of a screen.
import ../../share/money { Naira, naira }

// An amount in a table, which should only catch the eye if there's something in it.
pub view Loss(amount: Naira?) {
  match amount {
    some(lost) => <span class={if lost > 0 { "danger" } else { "muted" }}>
      {naira(lost)}
    </span>
    none => <span class="muted">"–"</span>
  }
}

pub view Stat(label: Str, figure: Str, note: Str = "", is_bad: Bool = false) {
  <div>
    <dt>{label}</dt>
    <dd class.danger={is_bad}>{figure}</dd>
    if not note.is_empty() { <dd>{note}</dd> }
  </div>
}
