// Who may do what. Everyone works for the one hosting company, so rows have no owners, and a
// handler's first parameter says which jobs may call it.
import error
import json { Json }
import settings
import server/http { SignedIn, Staff }
import server/members
import server/verbs { NoDatabase }

// `number` is what server/members saves as the role, so it must never change.
pub table Role    | number: Int {
  account_manager | 1
  engineer        | 2
  admin           | 3
}

pub Role is Json

pub fn role_numbered(number: Int) -> Role? { Role.all.first_where(role => role.number == number) }

// An admin may do any job. Otherwise no role includes another.
pub fn may_act_as(role: Role, number: Int) -> Bool {
  number == role.number or number == Role.admin.number
}

fn permit(caller: SignedIn<Text>, role: Role) {
  if not may_act_as(role, caller.role) {
    fail error.forbidden("this needs the role {role}", code: "not_allowed")
  }
}

// The member whom ADMIN_NAME named when the server started, if there was one.
pub data NamedAdmin { id: Text? }

// Any admin may remove someone of a lower role. The one in the settings may remove other admins
// too, but never themselves, so there's always one left.
pub fn permission_to_remove(admin: Staff<Text>, id: Str) -> members.Permission {
  is_named = settings.Given<NamedAdmin>.get().id == admin.id
  if is_named and id != admin.id { members.allowed_by_app() } else { members.as_staff(admin) }
}

pub check Engineer { pub caller: SignedIn<Text> }

pub Engineer is verbs.Caller<Text> {
  checks = ["engineer"]
  fn admit(take by: SignedIn<Text>, _given: (), edit _tx: NoDatabase) -> Engineer {
    permit(by, :engineer)
    Engineer { caller: by }
  }
}

pub check AccountManager { pub caller: SignedIn<Text> }

pub AccountManager is verbs.Caller<Text> {
  checks = ["account_manager"]
  fn admit(take by: SignedIn<Text>, _given: (), edit _tx: NoDatabase) -> AccountManager {
    permit(by, :account_manager)
    AccountManager { caller: by }
  }
}

// A monitor's key works only on the routes that are added with these options.
pub const open_to_monitors = http.Options { caller_kinds: ["_", "team_key"] }

// The library gives a key no role, and every member of staff has one.
pub fn is_monitor(role_number: Int) -> Bool { role_number == 0 }

// A monitor or an engineer.
pub check Reporter { pub caller: SignedIn<Text> }

pub Reporter is verbs.Caller<Text> {
  checks = ["reporter"]
  fn admit(take by: SignedIn<Text>, _given: (), edit _tx: NoDatabase) -> Reporter {
    if not is_monitor(by.role) { permit(by, :engineer) }
    Reporter { caller: by }
  }
}
