// The office's people. Nobody signs up: the first administrator comes from the settings, and adds
// the drafters.
import json { Json }
import server/account { Password }
import server/http { Anyone, Created, NoLimit, Reply, Request, Response, SignedIn, Staff }
import server/members
import server/verbs { Verbs }
import ./state { administrator_role, database }

pub fn add_routes(edit router: http.Router<Text>) {
  router.write("POST /logout", log_out)
  router.read("GET /drafters", list_drafters)
  router.write("DELETE /drafters/:id", remove_drafter)

  // These hash a password, so they get a longer time limit.
  router.with(members.slow, group => {
    group.write("POST /login", log_in)
    group.write("PUT /me/password", change_password)
    group.write("POST /drafters", add_drafter)
  })
}

// server/members limits the rate of logins itself.
fn log_in(_: Anyone<NoLimit>, request: Request) -> Response {
  members.log_in_by_name(request, database)
}

fn log_out(caller: SignedIn<Text>, request: Request) -> Response {
  members.log_out(request, caller, database)
}

data PasswordChange is Json { password: Password, new_password: Password }

// This ends the caller's sessions, and the response has the token of a new one.
fn change_password(caller: SignedIn<Text>, request: Request, change: PasswordChange) -> Response {
  members.new_password(
    request,
    caller,
    change.password,
    change.new_password,
    database,
    (_, member) => { member.to_response() },
  )
}

data NewDrafter is Json { name: Text, password: Text }
data Drafter is Json { id: Text, name: Text }
data Drafters is Json { drafters: List<Drafter> }

fn add_drafter(caller: Staff<Text>, request: Request, new: NewDrafter) -> Response {
  password = members.hash_password(new.password, database)
  database.write(request, caller, (_, tx) => {
    member = members.add_account(edit tx, new.name, password, database)
    Created(Drafter { id: member.id, name: member.name }).respond()
  })
}

fn list_drafters(_: Staff<Text>) -> Drafters {
  drafters = database.members().list().items.filter(member => member.role < administrator_role)
  Drafters { drafters: drafters.map(member => Drafter { id: member.id, name: member.name }) }
}

// The bills that they worked on belong to the office, and stay.
fn remove_drafter(caller: Staff<Text>, request: Request, id: Str) -> Response {
  database.write(request, caller, (_, tx) => {
    members.remove_account(edit tx, id, members.as_staff(caller), database)
    http.empty(204)
  })
}
