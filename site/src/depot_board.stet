// Where every van stands, for clerks and supervisors.
import icons { Icon }
import time
import ../../share/money { naira }
import ../../src/account { Me }
import ../../src/board { Bay }
import ../../src/summary { Summary }
import ./day_parts { KeyFigures, NextLink, StageBadge }
import ./number_parts { Stat }
import ./van_forms { NewVan, VanEditor }
import ./words

table Lane | title: Str      | empty: Str {
  yard     | "In the yard"   | "Every van is out or being cleared."
  road     | "On the road"   | "No van is out."
  clearing | "Being cleared" | "Nothing is waiting."
}

fn open_day(bay: Bay) -> Summary? {
  if bay.last_day is some(day) and day.stage is not :cleared { day } else { none }
}

fn lane_of(bay: Bay) -> Lane {
  day = open_day(bay) else return :yard
  if day.stage is :on_road { :road } else { :clearing }
}

fn needs_me(day: Summary) -> Bool { day.next is not none and day.stage is not :on_road }

// Vans that are waiting for the viewer come first, and those that are out of service last.
fn urgency(bay: Bay) -> Int {
  if open_day(bay) is some(day) and needs_me(day) { return 0 }
  if bay.van.is_in_service { 1 } else { 2 }
}

pub view DepotBoard(me: Me, today: time.Date, bays: List<Bay>) {
  var is_adding = false
  var edited_id = ""

  <title>"The depot"</title>
  <header>
    <hgroup><h1>"The depot"</h1><p>{words.long_date(today)}</p></hgroup>
    if me.duties.has(:supervise) {
      <button on.click={@is_adding = true}><Icon name={icons.plus}/>"Add a van"</button>
    }
  </header>
  if bays.is_empty() {
    <FirstSteps is_supervisor={me.duties.has(:supervise)}/>
  } else {
    <Totals days={bays.filter_map(open_day)}/>
    <div class="lanes">
      for lane in Lane.all {
        in_lane = bays.filter(bay => lane_of(bay) == lane).sorted_by(urgency)
        <section class="lane-{lane.name}" aria-label={lane.title}>
          <h2>{lane.title} <span class="badge">"{in_lane.size}"</span></h2>
          if in_lane.is_empty() { <p class="muted">{lane.empty}</p> }
          for bay in in_lane {
            <VanCard me={me} today={today} bay={bay} on.edit={@edited_id = bay.van_id}/>
          }
        </section>
      }
    </div>
  }
  if @is_adding { <NewVan on.close={@is_adding = false}/> }
  if bays.first_where(it => it.van_id == @edited_id) is some(bay) {
    <VanEditor id={bay.van_id} van={bay.van} on.close={@edited_id = ""}/>
  }
}

view FirstSteps(is_supervisor: Bool) {
  <div class="empty">
    <p>"There are no vans yet."</p>
    if is_supervisor {
      <p>
        "Add your vans here, fill in the " <a href="/prices">"price list"</a> ", and "
        <a href="/people">"invite a clerk and the drivers"</a>
        ". The clerk can then load the first van."
      </p>
    } else {
      <p>"A supervisor adds them."</p>
    }
  </div>
}

view Totals(days: List<Summary>) {
  out = days.filter(day => day.stage is :on_road)
  stock_short = days.sum(day => day.stock_short else 0)
  cash_short = days.sum(day => day.cash_short else 0)

  <dl class="stats">
    <Stat label="Waiting for you" figure={days.count(needs_me).with_noun("van", "vans")}/>
    <Stat label="Goods on the road" figure={naira(out.sum(day => day.load_value))}/>
    <Stat label="Stock short, not cleared" figure={naira(stock_short)} is_bad={stock_short > 0}/>
    <Stat label="Cash short, not cleared" figure={naira(cash_short)} is_bad={cash_short > 0}/>
  </dl>
}

view VanCard(me: Me, today: time.Date, bay: Bay, on.edit) {
  live day = open_day(bay)

  <article class="card van" class.needs-me={@day is some(open) and needs_me(open)}>
    <header>
      <h3>
        if bay.last_day is some(last) {
          <a href="/days/{last.id}">{bay.van.name}</a>
        } else {
          "{bay.van.name}"
        }
      </h3>
      <span class="plate">{bay.van.plate}</span>
      if me.duties.has(:supervise) {
        <button class="ghost icon small" aria-label="Edit {bay.van.name}" on.click={on.edit()}>
          <Icon name={icons.pencil}/>
        </button>
      }
    </header>
    if @day is some(open) {
      <OpenDay day={open} today={today}/>
    } else {
      <Parked bay={bay} may_load={me.duties.has(:record)}/>
    }
  </article>
}

view OpenDay(day: Summary, today: time.Date) {
  <p class="muted">
    {day.driver}
    if day.date < today {
      " · " <span class="warning">"since {words.short_date(day.date)}"</span>
    }
  </p>
  <KeyFigures day={day}/>
  <footer>
    <StageBadge stage={day.stage}/>
    <NextLink day={day} class="button small" class.primary={needs_me(day)}/>
  </footer>
}

view Parked(bay: Bay, may_load: Bool) {
  <p class="muted">
    if bay.last_day is some(last) {
      "Last out {words.short_date(last.date)}, with {last.driver}"
    } else {
      "Hasn't been out yet"
    }
  </p>
  <footer>
    if bay.van.is_in_service {
      <span class="badge success">"Free to load"</span>
      if may_load {
        <a class="button small" href="/vans/{bay.van_id}/load" aria-label="Load {bay.van.name}">
          "Load"
        </a>
      }
    } else {
      <span class="badge">"Out of service"</span>
    }
  </footer>
}
