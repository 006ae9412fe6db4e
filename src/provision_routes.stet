// The routes for a bill's provisions.
import json { Json }
import server/http { Created, Reply, Request, Response, SignedIn }
import server/verbs { Verbs }
import ./bill_routes { whole_bill }
import ./drafting/inserting
import ./drafting/moving
import ./drafting/placing { Placement }
import ./drafting/removing
import ./drafting/writing
import ./language { Both, Language }
import ./numerals
import ./passage { Passage }
import ./state { database }
import ./views { Flags, View, Views }

pub fn add_routes(edit router: http.Router<Text>) {
  router.write("POST /bills/:bill_id/provisions", insert)
  router.write("PUT /bills/:bill_id/provisions/:id/text/:language", set_text)
  router.write("PUT /bills/:bill_id/provisions/:id/note/:language", set_note)
  router.with(whole_bill, group => {
    group.read("GET /bills/:bill_id/provisions", list)
    group.read("GET /bills/:bill_id/provisions/:id", show)
    group.read("GET /bills/:bill_id/flags", list_flags)
    group.write("POST /bills/:bill_id/provisions/:id/move", move)
    group.write("DELETE /bills/:bill_id/provisions/:id", remove)
  })
}

// These three claims carry what's proved in views.stet through to the reply.
fn list(_: SignedIn<Text>, request: Request, bill_id: Str) -> Views {
  claim if succeeds {
    any views.all(_, asked) returned found { asked == bill_id and found == result }
  }

  database.read(request, state => views.all(state, bill_id))
}

fn show(_: SignedIn<Text>, request: Request, bill_id: Str, id: Str) -> View {
  claim if succeeds {
    any views.one(_, bill, asked) returned found {
      bill == bill_id and asked == id and found == result
    }
  }

  database.read(request, state => views.one(state, bill_id, id))
}

fn list_flags(_: SignedIn<Text>, request: Request, bill_id: Str) -> Flags {
  claim if succeeds {
    any views.flags(_, asked) returned found { asked == bill_id and found == result }
  }

  database.read(request, state => views.flags(state, bill_id))
}

data Inserted is Json { id: Text, label: Both<Text> }

fn insert(
  caller: SignedIn<Text>,
  request: Request,
  bill_id: Str,
  placement: Placement,
) -> Response {
  database.write(request, caller, (state, tx) => {
    id = tx.new_id()
    inserting.insert(edit state, bill_id, id, placement)
    siblings = state.siblings_of(bill_id, id)
    scheme = state.scheme_of(state.bill(bill_id))
    label = numerals.labels(scheme.level(siblings.level), siblings.number_of(id))
    Created(Inserted { id, label: numerals.with_word(scheme, siblings.level, label) }).respond()
  })
}

data NewText { text: Passage, revision: Int? = none }

// A null could be a revision that the client meant to send, so it isn't taken for none.
NewText is Json { null_is_none = false }

fn set_text(
  caller: SignedIn<Text>,
  request: Request,
  bill_id: Str,
  id: Str,
  language: Language,
  new: NewText,
) -> Response {
  database.write(request, caller, (state, _) => {
    writing.set_passage(edit state, bill_id, id, :text, language, new.text, new.revision)
    http.empty(204)
  })
}

data NewNote { note: Passage, revision: Int? = none }
NewNote is Json { null_is_none = false }

fn set_note(
  caller: SignedIn<Text>,
  request: Request,
  bill_id: Str,
  id: Str,
  language: Language,
  new: NewNote,
) -> Response {
  database.write(request, caller, (state, _) => {
    writing.set_passage(edit state, bill_id, id, :note, language, new.note, new.revision)
    http.empty(204)
  })
}

fn move(
  caller: SignedIn<Text>,
  request: Request,
  bill_id: Str,
  id: Str,
  placement: Placement,
) -> Response {
  database.write(request, caller, (state, _) => {
    moving.move(edit state, bill_id, id, placement)
    http.empty(204)
  })
}

fn remove(caller: SignedIn<Text>, request: Request, bill_id: Str, id: Str) -> Response {
  database.write(request, caller, (state, _) => {
    removing.remove(edit state, bill_id, id)
    http.empty(204)
  })
}
