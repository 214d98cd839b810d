@import "stet/look";

/* The build works out the page's colors from this one, which is the green of Nigeria's flag. */
@palette { color: #008751; gray: warm }

:root { --radius: 0.625rem; --deep-green: #06382a; --gold: #f4c653 }

/* Signing in */
.entrance { display: grid; grid-template-columns: 1fr 1fr; min-height: 100dvh }
.entrance > aside {
  display: grid; align-content: space-between; gap: 1.5rem; padding: clamp(1.5rem, 5vw, 4rem);
  background: var(--deep-green); color: white;
}
.entrance .brand { display: flex; align-items: center; gap: 0.6rem; font-size: 1.25rem; font-weight: 650; color: inherit }
.entrance .brand svg { width: 2rem; height: 2rem; color: var(--gold) }
.entrance .motto { max-width: 16em; font-size: clamp(1.2rem, 3.2vw, 2.6rem); font-weight: 600; line-height: 1.2 }
.entrance > main { place-self: center; width: min(100%, 27rem); padding: 1.5rem }
.sign-in { width: 100%; max-width: 24rem; margin-inline: auto }
.refusal { max-width: 30rem; margin: 15vh auto }
.refusal h1 { font-size: 1.25rem }
.signed-out { visibility: hidden }
.sign-in-again { width: 26rem; border: 0; background: none; box-shadow: none }
.sign-in-again[open] { display: grid; gap: 1rem }
.sign-in-again > .row { order: -1 }
.sign-in-again::backdrop { background: var(--background) }
fieldset[name=part] { display: contents }

@media (width < 48rem) {
  .entrance { grid-template-columns: 1fr; grid-template-rows: auto 1fr }
  .entrance > main { align-self: start }
}

/* The frame */
.shell > header { background: var(--deep-green); color: white }
.shell > header nav { background: var(--deep-green) }
.shell > header nav a { color: #c5dbd1 }
.shell > header nav a:hover, .shell > header nav a[aria-current] { background: #ffffff1c; color: white }
.shell > header nav a[aria-current] svg { color: var(--gold) }
.me { flex-wrap: nowrap; justify-content: space-between }
.me > a { display: flex; align-items: center; gap: 0.6rem; min-width: 0; color: inherit; text-decoration: none; line-height: 1.25 }
.me small { display: block; color: #c5dbd1 }
.month strong { min-width: 8.5rem; text-align: center }
:is(.statement, .price-differences) small { display: block }
.short-form { max-width: 28rem }

/* A long name wraps, and an amount that has no room beside it goes below. */
main :is(h1, h2, p, .missing), .list > li > div { overflow-wrap: anywhere }
.list > li { flex-wrap: wrap; justify-content: end }
.list > li > div { flex: 1 1 8rem }
.list small { white-space: normal }

/* A total that's too wide for its share of a row takes more, and the rest move down. */
.stats { display: flex; flex-wrap: wrap }
.stats > div { flex: 1 1 8rem; min-width: min-content }
.stats dt + dd { font-size: clamp(1.25rem, 2.2vw, 1.9rem) }

/* These space their own parts with a gap, so the look's margins would double it. */
:is(.lanes > section, .van, .key-figures, .progress, .reckoning > .card, .sums > div, .settlement, .history li) > :not(dialog) { margin-block: 0 }

/* A van is known by its number plate, so that's drawn as one. */
.plate {
  padding: 0.05rem 0.4rem; border: 1.5px solid #24408e; border-radius: 4px;
  background: white; color: #24408e; white-space: nowrap;
  font: 700 0.72rem/1.5 ui-monospace, monospace; letter-spacing: 0.04em;
}

/* The board */
.lanes { display: grid; margin-top: 1.75rem; grid-template-columns: repeat(3, minmax(0, 1fr)); gap: 1rem; align-items: start }
.lanes > section { display: grid; gap: 0.6rem; padding: 0.75rem; border: 0; border-radius: calc(var(--radius) + 0.3rem); background: var(--muted) }
.lanes h2 { display: flex; align-items: center; gap: 0.5rem; padding-inline: 0.25rem; font-size: 0.95rem }
.lanes > section > p { padding: 0.25rem }
.van { display: grid; gap: 0.6rem; padding: 0.9rem }
.van > header, .van > footer { display: flex; align-items: center; flex-wrap: wrap; gap: 0.5rem }
.van > header > button { margin-inline-start: auto }
.van > footer { justify-content: space-between }
.van h3 { font-size: 1.05rem; overflow-wrap: anywhere }
.van.needs-me { border-color: var(--primary); box-shadow: 0 0 0 1px var(--primary) }
.key-figures { display: flex; flex-wrap: wrap; gap: 0.5rem }
.key-figures > div { flex: 1 }
.key-figures dt { font-size: 0.8rem; color: var(--muted-foreground) }
.key-figures dd { font-weight: 600; font-variant-numeric: tabular-nums }
.own-day { gap: 1rem; padding: 1.25rem }
.own-day dd { font-size: 1.25rem }
.own-day > footer { justify-content: end }

@media (width < 64rem) {
  .lanes { grid-template-columns: minmax(0, 1fr) }
  .lane-clearing { order: -1 }
}

/* A day */
h1 .plate { font-size: 0.85rem; vertical-align: middle }
.progress { display: grid; gap: 1rem }
.progress ol { display: grid; grid-template-columns: repeat(5, 1fr); gap: 0.3rem; padding: 0; list-style: none }
.progress li { margin: 0; padding-top: 0.35rem; border-top: 5px solid var(--border); color: var(--muted-foreground); font-size: 0.8rem }
.progress li.done { border-color: var(--primary); color: var(--foreground); font-weight: 600 }
.progress p { flex: 1 1 18rem; max-width: none }

.reckoning { display: grid; grid-template-columns: repeat(auto-fit, minmax(min(100%, 19rem), 1fr)); gap: 1rem }
.reckoning > .card { display: flex; flex-direction: column; gap: 0.8rem }
.reckoning header { display: flex; flex-wrap: wrap; align-items: center; justify-content: space-between; gap: 0.5rem }
.reckoning h2 { display: flex; align-items: center; gap: 0.5rem }
.verdict:not(.muted) { font-size: 1.25rem; font-weight: 700 }
.sums { display: grid; gap: 0.3rem }
.sums > div { display: flex; align-items: center; justify-content: space-between; gap: 1rem }
.sums dt { font-size: inherit; color: var(--muted-foreground); font-weight: normal }
.sums dd { font-weight: 550; font-variant-numeric: tabular-nums }
.sums > .total { padding-top: 0.3rem; border-top: 1px solid var(--border) }
.sums .key dt::before { content: ""; display: inline-block; width: 0.65rem; height: 0.65rem; margin-inline-end: 0.5rem; border-radius: 3px; background: var(--fate) }
.fate-sold { --fate: #18a066 }
.fate-returned { --fate: #7fa3d8 }
.fate-damaged { --fate: #e8b339 }
.fate-short { --fate: #d9382f }
.missing { padding: 0; color: var(--muted-foreground); list-style: none }
.missing:empty { display: none }
.fate-bar { display: flex; gap: 2px; height: 0.75rem; overflow: hidden; border-radius: 4px; print-color-adjust: exact }
.fate-bar > span { min-width: 4px; background: var(--fate) }
.settlement { display: grid; gap: 0.5rem; margin-top: auto; padding: 0.8rem; border-radius: var(--radius); background: var(--muted); overflow-wrap: anywhere }
.settlement > .row > button { flex: 1 }
.settlement button:not(.primary) { border: 1px solid var(--input); background: var(--card) }

.dealings dialog { text-align: start; white-space: normal }

.history { display: grid; padding: 0; list-style: none }
.history li { position: relative; margin: 0 0 0 0.35rem; padding: 0 0 1rem 1.25rem; border-left: 2px solid var(--border); overflow-wrap: anywhere }
.history li:last-child { border-color: transparent }
.history li::before { content: ""; position: absolute; top: 0.35rem; left: -0.42rem; width: 0.7rem; height: 0.7rem; border-radius: 50%; background: var(--primary) }
.history small { display: block }

/* A column is as wide as its text needs, and the table scrolls sideways if that's too much. A name
   may break anywhere, and a number never does. */
.flow table { table-layout: auto; min-width: 0 }
.flow td { max-width: none }
.flow td.numeric { white-space: nowrap }
.flow td.wrap { overflow-wrap: anywhere }

@media (width > 48rem) {
  .flow td.wrap { min-width: 7rem }
}

/* On a phone, a product's numbers go side by side under its name. */
@media (width < 48rem) {
  .cartons tbody tr { display: grid; grid-template-columns: repeat(5, 1fr); gap: 0.2rem }
  .cartons tbody td { display: block; grid-area: auto; padding: 0; text-align: start }
  .cartons tbody tr::before, .cartons tbody tr::after { display: none }
  .cartons tbody td::before { position: static; display: block; float: none; width: auto; margin: 0; font-size: 0.75rem }
  .cartons tbody td:first-child { grid-column: span 3 }
  .cartons tbody td.card-top { grid-column: span 2; text-align: end }
  .cartons tbody td:is(:first-child, .card-top)::before { display: none }
}

/* The load, count and sales forms */
.entry { max-width: 46rem }
.entry-top { display: flex; flex-wrap: wrap; align-items: end; justify-content: space-between; gap: 0.75rem }
.entry-top > div { flex: 0 1 20rem }
.entry-lines { padding: 0; border: 1px solid var(--border); border-radius: var(--radius); background: var(--card); list-style: none }
.entry-lines > li { display: flex; align-items: center; gap: 0.75rem; margin: 0; padding: 0.6rem 1rem }
.entry-lines > li + li { border-top: 1px solid var(--border) }
.entry-lines .product { flex: 1; min-width: 0; font-weight: 550; overflow-wrap: anywhere }
.entry-lines .product small { display: block; color: var(--muted-foreground); font-weight: normal }
.entry-lines output { flex: 0 0 7.5rem; text-align: end; font-variant-numeric: tabular-nums }
.cartons-field { flex: 0 0 5.5rem }
.cartons-field label { gap: 0.1rem }
.amount-field { flex: 0 0 7.5rem }
:is(.cartons-field, .amount-field) input { width: 100%; text-align: end; font-variant-numeric: tabular-nums }
.entry-footer {
  position: sticky; bottom: 0; display: flex; flex-wrap: wrap; align-items: center; gap: 0.5rem;
  padding-block: 0.75rem; border-top: 1px solid var(--border); background: var(--background);
}
.entry-footer output { flex: 1 1 6rem; font-weight: 650 }
.entry input { scroll-margin-bottom: 9rem }

@media (width < 48rem) {
  .entry-lines > li { display: grid; grid-auto-flow: column; grid-template-columns: 1fr; grid-auto-columns: 4.5rem; gap: 0 0.5rem; padding-inline: 0.75rem }
  .entry-lines .product { grid-area: 1 / 1 }
  .entry-lines output { grid-area: 2 / 1; text-align: start }
  .cartons-field { grid-row: 1 / span 2 }
  .entry-lines.shop-lines > li { display: flex }
  .entry-footer { bottom: 3.5rem }
}

@media (width >= 64rem) {
  .headlines > div { flex-basis: 28% }
}

/* The report's chart has a bar for each date in the month. */
.chart { display: flex; gap: 3px; padding: 0; list-style: none; print-color-adjust: exact }
.chart li { flex: 1; min-width: 0; margin: 0; text-align: center }
.chart li > div { display: flex; align-items: end; height: 9rem; border-bottom: 1px solid var(--border) }
.chart span { flex: 1; border-radius: 3px 3px 0 0; background: var(--primary) }
.chart li:is(:hover, :focus-visible) span { background: var(--gold) }
.chart small { display: flex; justify-content: center; color: var(--muted-foreground); font-size: 0.7rem }

@media (width < 48rem) {
  .chart li:not(:nth-child(5n + 1)) small { visibility: hidden }
}
