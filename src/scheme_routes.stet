// The routes for numbering schemes.
import error
import json { Json }
import server/http { Request, Response, SignedIn, Staff }
import server/verbs { Verbs }
import ./name { Name }
import ./scheme { Scheme }
import ./state { database }

pub fn add_routes(edit router: http.Router<Text>) {
  router.read("GET /schemes", list)
  router.read("GET /schemes/:name", show)

  // Looking for flaws in the largest scheme takes longer than the default allows.
  router.with(http.Options { cpu: 20s }, group => {
    // allow(mass-assignment): the administrator sets all of a scheme.
    group.write("PUT /schemes/:name", define)
  })
}

data SchemeNames is Json { schemes: List<Text> }

fn list(_: SignedIn<Text>, request: Request) -> SchemeNames {
  database.read(request, state => SchemeNames { schemes: state.schemes.all().keys() })
}

fn show(_: SignedIn<Text>, request: Request, name: Name) -> Scheme {
  database.read(request, state => error.found(state.schemes.get(name)))
}

fn define(caller: Staff<Text>, request: Request, name: Name, scheme: Scheme) -> Response {
  if request.compute(() => scheme.flaw()) is some(flaw) {
    fail error.bad_request(flaw.message, code: "{flaw}")
  }

  database.write(request, caller, (state, _) => {
    if state.schemes.get(name) is some(earlier) and state.is_scheme_in_use(name) {
      if not scheme.can_replace(earlier) {
        fail error.conflict(
          "A bill uses this scheme, so it has to keep its levels and groups, and its styles with the same one first."
        )
      }

      if scheme.groups != earlier.groups and state.has_frozen_group(name) {
        fail error.conflict(
          "A frozen bill under this scheme has a group, so the groups' labels have to stay."
        )
      }
    }

    status: u16 = if state.schemes.has(name) { 200 } else { 201 }
    state.schemes.put(name, scheme)
    http.json_of(status, scheme)
  })
}
