// The routes for a bill's provisions.
import error
import json { Json }
import server/http { Created, Reply, Request, Response, SignedIn }
import server/verbs { Verbs }
import ./bill_routes { whole_bill }
import ./drafting { Placement }
import ./language { Both, Language }
import ./numerals
import ./outline { Outline }
import ./passage { Mismatch, Passage }
import ./rendering
import ./state { State, database, top }

pub fn add_routes(edit router: http.Router<Text>) {
  router.write("POST /bills/:bill_id/provisions", insert)
  router.write("PUT /bills/:bill_id/provisions/:id/text/:language", set_text)
  router.with(whole_bill, group => {
    group.read("GET /bills/:bill_id/provisions", list)
    group.read("GET /bills/:bill_id/provisions/:id", show)
    group.read("GET /bills/:bill_id/flags", list_flags)
    group.write("POST /bills/:bill_id/provisions/:id/move", move)
    group.write("DELETE /bills/:bill_id/provisions/:id", remove)
  })
}

data View {
  id: Text,
  parent: Text?,
  level: Text,
  number: Both<Text>,
  is_repealed: Bool,
  text: Both<Passage>,
  rendered: Both<Text>,
  mismatch: Mismatch?,
  cited_by: List<Text>,
}

View is Json { writes_null = true }

fn view(state: State, bill_id: Str, outline: Outline, address: [Int]) -> View {
  node = outline.node(address)
  provision = state.provision(bill_id, node.id)
  View {
    id: node.id,
    parent: if provision.parent == top { none } else { provision.parent },
    level: outline.scheme.levels[node.level].name,
    number: outline.numbers(address),
    is_repealed: provision.is_repealed,
    text: provision.text,
    rendered: Both {
      en: rendering.provision_text(outline, address, provision, :en),
      fr: rendering.provision_text(outline, address, provision, :fr),
    },
    mismatch: passage.mismatch(provision.text),
    cited_by: state.citing(bill_id, node.id),
  }
}

data Views is Json { provisions: List<View> }

fn list(_: SignedIn<Text>, request: Request, bill_id: Str) -> Views {
  database.read(request, state => {
    outline = Outline(state, bill_id)
    Views { provisions: outline.nodes.map((address, _) => view(state, bill_id, outline, address)) }
  })
}

fn show(_: SignedIn<Text>, request: Request, bill_id: Str, id: Str) -> View {
  database.read(request, state => {
    outline = Outline(state, bill_id)
    view(state, bill_id, outline, error.found(outline.address(id)))
  })
}

data Flag is Json { id: Text, number: Both<Text>, mismatch: Mismatch }
data Flags is Json { flags: List<Flag> }

// Flags aren't stored, so none can be out of date.
fn list_flags(_: SignedIn<Text>, request: Request, bill_id: Str) -> Flags {
  database.read(request, state => {
    outline = Outline(state, bill_id)
    flags = outline.nodes.filter_map((address, node) => {
      mismatch = try passage.mismatch(state.provision(bill_id, node.id).text)
      Flag { id: node.id, number: outline.numbers(address), mismatch }
    })

    Flags { flags }
  })
}

data Inserted is Json { id: Text, label: Both<Text> }

fn insert(
  caller: SignedIn<Text>,
  request: Request,
  bill_id: Str,
  placement: Placement,
) -> Response {
  database.write(request, caller, (state, tx) => {
    id = tx.new_id()
    drafting.insert(edit state, bill_id, id, placement)
    siblings = state.siblings_of(bill_id, id)
    level = state.scheme_of(state.bill(bill_id)).levels[siblings.level]
    Created(Inserted { id, label: numerals.labels(level, siblings.number_of(id)) }).respond()
  })
}

data NewText is Json { text: Passage }

fn set_text(
  caller: SignedIn<Text>,
  request: Request,
  bill_id: Str,
  id: Str,
  language: Language,
  new: NewText,
) -> Response {
  database.write(request, caller, (state, _) => {
    drafting.set_text(edit state, bill_id, id, language, new.text)
    http.empty(204)
  })
}

fn move(
  caller: SignedIn<Text>,
  request: Request,
  bill_id: Str,
  id: Str,
  placement: Placement,
) -> Response {
  database.write(request, caller, (state, _) => {
    drafting.move(edit state, bill_id, id, placement)
    http.empty(204)
  })
}

fn remove(caller: SignedIn<Text>, request: Request, bill_id: Str, id: Str) -> Response {
  database.write(request, caller, (state, _) => {
    drafting.remove(edit state, bill_id, id)
    http.empty(204)
  })
}
