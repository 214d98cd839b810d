// The frames that go around the screens.
import avatar { Avatar }
import icons { Icon }
import router
import widgets/dialog
import widgets/toasts
import ../../src/access { Duty }
import ../../src/account
import ./sign_in { SignInAgain }
import ./words

// Goes around every screen.
pub view Layout(children: view()) {
  <title>"Van Clearance"</title>
  if Server.session_ended { <SignInAgain/> }

  // An invisible screen keeps its typing and its scroll position.
  <div class.signed-out={Server.session_ended}>children()</div>
  <dialog.ConfirmDialog/>
  <toasts.ToastList/>

  // The last title wins, and the screen's may be private.
  if Server.session_ended { <title>"Sign in again"</title> }
}

// Goes around the screens that a visitor can see.
pub view Entrance(children: view()) {
  <div class="entrance">
    <aside>
      <p class="brand"><Icon name={icons.truck}/>"Van Clearance"</p>
      <p class="motto">"Every carton and every naira, accounted for before the van loads again."</p>
    </aside>
    <main class="stack">children()</main>
  </div>
}

// Goes around the screens that need an account.
pub view Shell(children: view()) in Layout {
  live me = await Server.account.me()

  // Shows what the rest of the depot does, as they do it.
  task live { await Server.follow_changes() }

  <div class="shell side">
    <header class="dark">
      <a class="brand" href="/"><Icon name={icons.truck}/>"Van Clearance"</a>
      <Sections duties={@me.duties} has_been_charged={@me.has_been_charged}/>
      <div class="row me">
        <a href="/account" aria-label="Your account">
          <Avatar name={@me.name}/>
          <span class="wide-only">{@me.name}<small>{words.role(@me.role)}</small></span>
        </a>
        <button class="ghost icon" aria-label="Sign out" on.click={Server.sign_out("/")}>
          <Icon name={icons.log_out}/>
        </button>
      </div>
    </header>
    <main class="flow">children()</main>
  </div>
}

view Sections(duties: List<Duty>, has_been_charged: Bool) {
  <nav>
    <a href="/" aria-current={current("")}><Icon name={icons.warehouse}/>"Today"</a>
    <a href="/days" aria-current={current("days")}><Icon name={icons.calendar_days}/>"Days"</a>
    if duties.has(:supervise) {
      <a href="/debts" aria-current={current("debts")}><Icon name={icons.wallet}/>"Debts"</a>
      <a href="/report" aria-current={current("report")}>
        <Icon name={icons.chart_column}/>"Report"
      </a>
    } else if has_been_charged or not duties.has(:see_depot) {
      <a href="/my-debt" aria-current={current("my-debt")}><Icon name={icons.wallet}/>"Owed"</a>
    }
    <a href="/shops" aria-current={current("shops")}><Icon name={icons.store}/>"Shops"</a>
    <a href="/prices" aria-current={current("prices")}><Icon name={icons.tags}/>"Prices"</a>
    if duties.has(:supervise) {
      <a href="/people" aria-current={current("people")}><Icon name={icons.users}/>"People"</a>
    }
  </nav>
}

fn current(section: Str) -> Literal? {
  if (router.segments().first() else "") == section { "page" } else { none }
}
