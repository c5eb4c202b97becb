// Who works for the mine and who for a laboratory, and how they log in. Nobody signs themselves up.
import error
import json { Json }
import unicode
import server/account { Password }
import server/http { Anyone, Created, NoLimit, Reply, Request, Response, SignedIn, Staff }
import server/members
import server/saved_state { Draft }
import server/verbs { Verbs }
import ./state { database }

// The ranks are saved with the accounts.
pub table Role | rank: Int {
  laboratory   | 0
  engineer     | 1
  admin        | 2
}

// Returns none unless a laboratory has that name. It may be disabled.
pub fn laboratory(accounts: members.Members, name: Str) -> members.Member? {
  member = try accounts.any_by_name(name)
  if member.role == Role.laboratory.rank { member } else { none }
}

// Returns none unless an active laboratory has that name.
pub fn laboratory_id(accounts: members.Members, name: Str) -> Text? {
  member = try laboratory(accounts, name)
  if member.disabled { none } else { member.id }
}

pub fn name_of(accounts: members.Members, id: Str) -> Text {
  accounts.get(id)?.name else panic("no account is ever removed")
}

// Adds the admin that the settings name, if that name is new. The same change disables every
// earlier admin, whom nobody outranks, so no route could.
pub fn add_admin_from_env() {
  members.add_admin_from_env_with(
    "ADMIN_NAME",
    "ADMIN_PASSWORD",
    database,
    role: Role.admin.rank,
    (Draft { state: _, tx }, added) => {
      for member in tx.members.list().items {
        if member.role == Role.admin.rank and member.id != added.id {
          members.disable(edit tx, member.id, members.allowed_by_app(), database)
        }
      }
    },
  )
}

pub fn add_routes(edit router: http.Router<Text>) {
  router.write("POST /logout", log_out)
  router.write("DELETE /accounts/:name", disable_account)

  // These hash a password, so they get a longer time limit.
  router.with(members.slow, group => {
    group.write("POST /login", log_in)

    // This keeps a password's request from being hashed and saved for an idempotency key.
    group.with(http.Options { sensitive: true }, inner => {
      inner.write("POST /accounts", add_account)
      inner.write("POST /password", change_password)
    })
  })
}

// server/members limits the rate of this itself.
fn log_in(_: Anyone<NoLimit>, request: Request) -> Response {
  members.log_in_by_name(request, database)
}

fn log_out(caller: SignedIn<Text>, request: Request) -> Response {
  members.log_out(request, caller, database)
}

data NewAccount is Json { name: Text, password: Text, role: Role }
data AccountReply is Json { name: Text, role: Role }

fn add_account(caller: Staff<Text>, request: Request, new: NewAccount) -> Response {
  // Whoever adds an account has to be able to disable it, and the library lets nobody disable a
  // peer.
  if new.role.rank >= caller.role {
    fail error.forbidden("you can only add an account of a lower role", code: "outranked")
  }

  hash = members.hash_password(new.password, database)
  database.write(request, caller, (state, tx) => {
    member = members.add_account(edit tx, new.name, hash, database)
    members.set_role(edit tx, member.id, new.role.rank, members.as_staff(caller), database)
    if new.role is :laboratory { state.lab.begin_first_password(member.id) }
    Created(AccountReply { name: member.name, role: new.role }).respond()
  })
}

// The account is kept, since shipments and readings refer to it.
fn disable_account(caller: Staff<Text>, request: Request, name: Str) -> Response {
  database.write(request, caller, (_, tx) => {
    member = error.found(tx.members.any_by_name(name))
    members.disable(edit tx, member.id, members.as_staff(caller), database)
    http.empty(204)
  })
}

// These are texts because a `Password` can't be compared.
data PasswordChange is Json { password: Text, new_password: Text }

fn change_password(caller: SignedIn<Text>, request: Request, change: PasswordChange) -> Response {
  members.new_password(
    request,
    caller,
    Password(change.password),
    Password(change.new_password),
    database,
    (Draft { state, tx }, member) => {
      // By now the old one is known to be right. Passwords are hashed in their NFC form.
      if unicode.nfc(change.new_password) == unicode.nfc(change.password) {
        fail error.with_field(
          error.bad_request("is the password that you already have", code: "bad_password"),
          "new_password",
        )
      }

      state.lab.end_first_password(tx)
      member.to_response()
    },
  )
}
