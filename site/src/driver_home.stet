// A driver's first screen: the day that they have open, and their latest cleared ones.
import time
import ../../share/money { naira }
import ../../src/account { Me }
import ../../src/summary { Summary }
import ./day_parts { KeyFigures, NextLink, StageBadge }
import ./words

pub view DriverHome(me: Me, today: time.Date, days: List<Summary>) {
  live cleared = days.filter(day => day.stage is :cleared)

  <title>"Your day"</title>
  <header><hgroup><h1>"Hello, {me.name}"</h1><p>{words.long_date(today)}</p></hgroup></header>
  if days.first_where(day => day.stage is not :cleared) is some(open) {
    <OwnDay day={open}/>
  } else {
    <p class="alert success">"You have no day open, so you're free to load."</p>
  }
  if not @cleared.is_empty() {
    <section>
      <h2>"Your latest days"</h2>
      <ul class="list">
        for day in @cleared { <ClearedDay day={day}/> }
      </ul>
    </section>
  }
}

view OwnDay(day: Summary) {
  <article class="card van own-day" class.needs-me={day.next is not none}>
    <header>
      <h2>{day.van}</h2>
      <span class="plate">{day.plate}</span>
    </header>
    <p class="row">
      <StageBadge stage={day.stage}/>
      <span class="muted">"Loaded {words.short_date(day.date)}"</span>
    </p>
    <KeyFigures day={day}/>
    <footer>
      <a class="button" href="/days/{day.id}">"See the day"</a>
      <NextLink day={day} class="button primary"/>
    </footer>
  </article>
}

view ClearedDay(day: Summary) {
  <li>
    <div>
      <a href="/days/{day.id}">{words.short_date(day.date)}</a>
      <small>"{day.van} · sold {naira(day.due else 0)}"</small>
    </div>
    if day.charged is some(charged) and charged > 0 {
      <span class="danger">"{naira(charged)} charged"</span>
    } else {
      <span class="muted">"No charge"</span>
    }
  </li>
}
