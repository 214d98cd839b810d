// Who may see and do what. Queries and mutations ask these functions, and don't test the user
// themselves.
import calls
import server/backend { Tx, User }
import ./roles
import ./roles { Role }

// Who is asking. Only this module can make one, so an export can't ask as someone else.
pub check Viewer { pub readonly id: Text, pub readonly role: Role }

pub fn viewer(user: User) -> Viewer { Viewer { id: user.id, role: roles.with_rank(user.role) } }

// A mutation asks as the change's own user, since that's who `State.rules` judges.
pub fn actor(tx: Tx) -> Viewer { Viewer { id: tx.user_id, role: roles.with_rank(tx.role) } }

pub type Duty = see_depot | record | supervise | give_roles

// A supervisor judges the clerks' work, so they can't also do it. The first row that matches wins.
table has_duty(role: Role, duty: Duty) -> Bool {
  :clerk                | :see_depot or :record    => true
  :supervisor or :admin | :see_depot or :supervise => true
  :admin                | :give_roles              => true
  _                     | _                        => false
}

table Duty.refusal(self) -> Str {
  :see_depot  => "Only clerks and supervisors can see that."
  :record     => "Only a clerk can record loads and counts."
  :supervise  => "That's only for supervisors."
  :give_roles => "Only an admin can give roles."
}

pub fn Viewer.may(self, duty: Duty) -> Bool { has_duty(@role, duty) }

pub fn Viewer.duties(self) -> List<Duty> { Duty.all.filter(duty => @may(duty)) }

pub fn Viewer.permit(self, duty: Duty) {
  if not @may(duty) { fail calls.forbidden(duty.refusal()) }
}
