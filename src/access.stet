// Who may see and do what. Queries and mutations ask these functions, and don't test the user
// themselves.
import calls
import time
import server/backend { Staff, Tx, User }
import server/members { Member }
import server/private_rows { Private }
import ../share/depot_time { depot_deadline }
import ../share/money { Amount }
import ./day { Action, Day, actions }
import ./headings
import ./roles
import ./roles { Role }
import ./state { Event, Repayment, State, inside }

// Who is asking. Only this module can make one, so an export can't ask as someone else.
pub check Viewer { pub readonly id: Text, pub readonly role: Role }

pub fn viewer(user: User) -> Viewer { Viewer { id: user.id, role: roles.with_rank(user.role) } }

// A mutation asks as the change's own user, since that's who `State.rules` judges.
pub fn actor(tx: Tx) -> Viewer { Viewer { id: tx.user_id, role: roles.with_rank(tx.role) } }

pub type Duty = see_depot | record | supervise | give_roles

// A supervisor judges the clerks' work, so they can't also do it. The first row that matches wins.
table has_duty(role: Role, duty: Duty) -> Bool {
  :clerk                | :see_depot or :record    => true
  :supervisor or :admin | :see_depot or :supervise => true
  :admin                | :give_roles              => true
  _                     | _                        => false
}

table Duty.refusal(self) -> Str {
  :see_depot  => "Only clerks and supervisors can see that."
  :record     => "Only a clerk can record loads and counts."
  :supervise  => "That's only for supervisors."
  :give_roles => "Only an admin can give roles."
}

pub fn Viewer.may(self, duty: Duty) -> Bool { has_duty(@role, duty) }

pub fn Viewer.duties(self) -> List<Duty> { Duty.all.filter(duty => @may(duty)) }

pub fn Viewer.permit(self, duty: Duty) {
  if not @may(duty) { fail calls.forbidden(duty.refusal()) }
}

// ## People
// Rank decides who may manage whose account, though not who may do the depot's work.

// Staff can change the accounts of a lower rank, and admins can also demote or disable each other.
// Nobody can change their own, so an admin is always left. This is for the page to go by, since the
// server library refuses the rest by itself.
pub fn may_manage(staff: Staff, member: Member) -> Bool {
  member.role < staff.role
    or (member.role == staff.role and staff.role >= Role.admin.rank() and member.id != staff.id)
}

// The same test as `permit(:give_roles)`, which an invitation makes, but with its own refusal.
pub fn permit_changing_roles(staff: Staff) {
  if not has_duty(roles.with_rank(staff.role), :give_roles) {
    fail calls.forbidden("You aren't allowed to do that.")
  }
}

// ## Days

// Every private row belongs to a driver. This is the only way for an export to get a whole one.
pub fn Viewer.read<T>(self, stored: Private<T>) -> read T? {
  from stored

  claim (result is not none) == (stored.owner == @id or @role is not :driver)

  if stored.owner != @id and not @may(:see_depot) { return none }
  stored.read(private_rows.read_as(stored.owner))
}

pub fn Viewer.permit_loading(self, driver_id: Str) {
  @permit(:record)
  if driver_id == @id { fail calls.forbidden("You can't load a van for yourself.") }
}

// Returns why the viewer isn't the person to do `action` to this day, or none if they are.
fn Viewer.refusal(self, day: Day, action: Action) -> Str? {
  is_own = day.driver_id == @id
  match action {
    :enter_sales | :answer(_) => if is_own { none } else { "Only this day's driver can do that." }
    :correct_load | :count => {
      if not @may(:record) { return Duty.record.refusal() }
      if is_own { "You drove this day, so another clerk has to count it." } else { none }
    }
    :correct_price | :strike_out | :rule(_) | :send_back | :go_on_without_driver | :clear => {
      if not @may(:supervise) { return Duty.supervise.refusal() }
      took_part = is_own or day.clerk_ids.has(@id)
      if took_part {
        "You drove or counted this day, so another supervisor has to judge it."
      } else {
        none
      }
    }
  }
}

fn Viewer.is_free_to(self, day: Day, action: Action) -> Bool {
  @refusal(day, action) is none and day.obstacle(action) is none
}

// If only the driver's time to answer keeps the viewer from going on without them, this is its end.
pub fn waits_until(db: State, viewer: Viewer, id: Str, day: Day, now: Moment) -> Moment? {
  claim if result is none and viewer.is_free_to(day, :go_on_without_driver) {
    every row in db.events.all().under(id).values() {
      inside(row) is some(line) and (not headings.is_staff_work(line.what) or line.at + 4h <= now)
    }
  }

  if not viewer.is_free_to(day, :go_on_without_driver) { return none }
  staff_work = events(db, viewer, id).filter(event => headings.is_staff_work(event.what))
  day.answer_deadline(staff_work.map(event => event.at), now)
}

// The page offers just these. The limit on corrections isn't asked here, since it depends on what's
// typed, and its refusal says why.
pub fn actions_on(db: State, viewer: Viewer, id: Str, day: Day, now: Moment) -> List<Action> {
  actions.filter(action => {
    viewer.is_free_to(day, action)
      and (action is not :go_on_without_driver or waits_until(db, viewer, id, day, now) is none)
  })
}

// A day that's someone else's looks the same as one that doesn't exist.
pub fn day(db: State, viewer: Viewer, id: Str) -> Day {
  if db.days.get(id) is some(stored) and viewer.read(stored) is some(found) { return found }
  fail calls.not_found("There's no such day.")
}

// Returns the day if the viewer may do `action` to it now. Otherwise the page shows why not.
pub fn day_to(db: State, viewer: Viewer, id: Str, action: Action, now: Moment) -> Day {
  found = day(db, viewer, id)
  if viewer.refusal(found, action) is some(reason) { fail calls.forbidden(reason) }
  if found.obstacle(action) is some(reason) { fail calls.invalid(reason) }
  if action is :go_on_without_driver and waits_until(db, viewer, id, found, now) is some(deadline) {
    fail calls.invalid(
      "The driver has time to answer. You can go on without them from {depot_deadline(deadline)}."
    )
  }

  found
}

pub fn last_day_of_van(db: State, viewer: Viewer, van_id: Str) -> (Text, Day)? {
  viewer.permit(:see_depot)
  id = try db.days.all_with_key(it => it.van, van_id).reversed().limit(1).keys().first()
  (id, day(db, viewer, id))
}

pub fn latest_own_days(db: State, viewer: Viewer, limit: Size) -> List<(Text, Day)> {
  ids = db.days.all_with_key(it => it.driver, viewer.id).reversed().limit(limit).keys()
  ids.map(id => (id, day(db, viewer, id)))
}

// The month's days that the viewer may see, oldest first.
pub fn days_in(db: State, viewer: Viewer, month: time.YearMonth) -> List<(Text, Day)> {
  ids = if viewer.may(:see_depot) {
    db.days.all_with_key(it => it.month, month.first_day()).keys()
  } else {
    db.days.all_with_key(it => it.driver_month, (viewer.id, month.first_day())).keys()
  }

  ids.map(id => (id, day(db, viewer, id)))
}

pub fn events(db: State, viewer: Viewer, day_id: Str) -> List<Event> {
  db.events.all().under(day_id).values().filter_map(stored => copy viewer.read(stored))
}

// ## Debts
// A clerk sees each day's charge, but what a driver still owes is between them and the supervisors.

fn Viewer.permit_debts_of(self, driver_id: Str) {
  if driver_id != @id { @permit(:supervise) }
}

pub fn Viewer.repayment_refusal(self, driver_id: Str) -> Str? {
  if not @may(:supervise) { return Duty.supervise.refusal() }
  if driver_id == @id { "Another supervisor has to record your repayments." } else { none }
}

pub fn Viewer.permit_repayments(self, driver_id: Str) {
  if @repayment_refusal(driver_id) is some(reason) { fail calls.forbidden(reason) }
}

pub fn has_been_charged(db: State, viewer: Viewer) -> Bool {
  db.days.count_by(it => it.charged_driver, viewer.id) > 0
}

spec fn kobo_charged(day: Day) -> Int {
  if day.charges is some(it) { it.stock.units + it.cash.units } else { 0 }
}

pub fn charged_days(db: State, viewer: Viewer, driver_id: Str) -> List<(Text, Day)> {
  claim if succeeds {
    result.sum(((_, day)) => kobo_charged(day)) == db.charged(driver_id)
  }

  viewer.permit_debts_of(driver_id)
  db.charged_day_ids(driver_id).map(id => (id, day(db, viewer, id)))
}

pub fn repayment(db: State, viewer: Viewer, driver_id: Str, id: Str) -> Repayment {
  viewer.permit_debts_of(driver_id)
  if db.repayments.get((driver_id, id)) is some(stored) and viewer.read(stored) is some(found) {
    return found
  }

  fail calls.not_found("There's no such repayment.")
}

pub fn repayments(db: State, viewer: Viewer, driver_id: Str) -> List<(Text, Repayment)> {
  claim if succeeds {
    result.sum(((_, paid)) => paid.repaid().units) == db.repaid(driver_id)
  }

  viewer.permit_debts_of(driver_id)
  db.repayments_of(driver_id)
    .map((((_, id), row)) => (id, viewer.read(row) else panic("it's their own, or they supervise")))
}

// ## Shops
// Everyone sees what has gone into a shop's debt, but a driver doesn't see whose day it was.

// All that anyone may know of a cleared day that isn't theirs.
pub data ShopPart { date: time.Date, note: Amount, collected: Amount }

fn shop_part(stored: Private<Day>, shop_id: Str) -> ShopPart? {
  claim if result is some(part) {
    inside(stored) is some(day)
      and day.charges is not none
      and part.date == day.date
      and part.note == (day.figures.count?.notes.get(shop_id) else 0)
      and part.collected == (day.figures.collections.get(shop_id) else 0)
  }

  day = try stored.read(private_rows.read_as(stored.owner))
  if not day.is_cleared() { return none }
  ShopPart {
    date: day.date,
    note: day.figures.note_from(shop_id),
    collected: day.figures.collected_from(shop_id),
  }
}

// `whole` is the day and its id, if the viewer may see it.
pub data ShopDay { part: ShopPart, whole: (Text, Day)? }

pub fn cleared_days_of_shop(db: State, viewer: Viewer, shop_id: Str) -> List<ShopDay> {
  claim result.sum(it => it.part.note.units - it.part.collected.units) == db.lent(shop_id)
  claim every it in result {
    if it.whole is some((id, _)) {
      db.days.row(id)?.owner == viewer.id or viewer.role is not :driver
    }
  }

  db.shop_day_ids(shop_id).map(id => {
    stored = db.days.get(id) else panic("it's in the index")
    ShopDay {
      part: shop_part(stored, shop_id) else panic("that index has only cleared days"),
      whole: viewer.read(stored).map(day => (copy id, copy day)),
    }
  })
}
