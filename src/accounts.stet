// Signing up, logging in and out, changing a password, and giving and showing members' roles.
import error
import json { Json }
import unicode
import server/account { Password }
import server/http { Anyone, NoLimit, Request, Response, SignedIn }
import server/members
import server/saved_state { Tx }
import server/verbs { Verbs }
import ./access { Maintainer, Role, first_maintainer_rank }
import ./state { database }

pub fn add_routes(edit router: http.Router<Text>) {
  router.write("POST /logout", log_out)
  router.read("GET /members", list)
  router.write("PUT /members/:member/role", set_role)

  // These hash a password, so they get a longer time limit.
  router.with(members.slow, group => {
    group.write("POST /join", join)
    group.write("POST /login", log_in)
    group.write("POST /password", change_password)
  })
}

// server/members limits the rate of these two itself.
fn join(_: Anyone<NoLimit>, request: Request) -> Response {
  members.sign_up_by_name(request, database)
}

fn log_in(_: Anyone<NoLimit>, request: Request) -> Response {
  members.log_in_by_name(request, database)
}

fn log_out(caller: SignedIn<Text>, request: Request) -> Response {
  members.log_out(request, caller, database)
}

// These are Text because an `account.Password` can't be compared.
data PasswordChange is Json { old_password: Text, new_password: Text }

fn change_password(caller: SignedIn<Text>, request: Request, sent: PasswordChange) -> Response {
  (was, now) = (Password(sent.old_password), Password(sent.new_password))
  members.new_password(request, caller, was, now, database, (_, member) => {
    sent.check(member.name)
    member.to_response()
  })
}

// server/members applies the rest of joining's rules to a new password.
fn PasswordChange.check(self, name: Str) {
  if unicode.name_key(@new_password) == unicode.name_key(name) {
    fail error.bad_request(
      "the password can't be the name that you sign in with",
      code: "bad_password",
    )
  }

  // The old password would go on working. It's a password's NFC form that is hashed.
  if unicode.nfc(@new_password) == unicode.nfc(@old_password) {
    fail error.bad_request("the new password can't be the old one", code: "bad_password")
  }
}

data Listed is Json { name: Text, role: Role }
data Listing is Json { members: List<Listed> }

// Anyone may join, so there may be very many readers to pass over.
fn list(_: Maintainer, request: Request) -> Listing {
  everyone = database.members()
  request.compute(() => {
    all = everyone.list().items
      .map(member => Listed { name: member.name, role: Role.of(member.role) })
    Listing { members: all.filter(member => member.role is not :reader) }
  })
}

data NewRole is Json { role: Role }

// server/members refuses this unless the caller outranks the member, so the last maintainer can't
// be demoted.
fn set_role(caller: Maintainer, request: Request, member: Str, new: NewRole) -> Response {
  database.write(request, caller, (_, tx) => {
    // `by_name` would miss a name with an @, as an unconfirmed address. No name is confirmed here.
    id = error.found(tx.members.any_by_name(member)).id
    members.set_role(edit tx, id, new.role.rank, members.as_staff(caller), database)
    http.empty(204)
  })
}

// Creates the first maintainer from the settings, if they name a new one, in place of any others.
pub fn add_first_maintainer() {
  members.add_admin_from_env_with(
    "MAINTAINER_NAME",
    "MAINTAINER_PASSWORD",
    database,
    first_maintainer_rank,
    (change, successor) => retire_first_maintainers(edit change.tx, successor.id),
  )
}

// Only the settings give a first maintainer's rank. `as_staff` won't do here, since nobody outranks
// one.
fn retire_first_maintainers(edit tx: Tx, successor: Str) {
  // It never demotes the successor, and gives nobody any right.
  claim every given in tx.members.new_roles() {
    (old tx).members.new_roles().has(given) or (given.id != successor and given.role == 0)
  }

  for member in tx.members.list().items {
    if member.role == first_maintainer_rank and member.id != successor {
      members.set_role(edit tx, member.id, Role.reader.rank, members.allowed_by_app(), database)
    }
  }
}
