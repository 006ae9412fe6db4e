// What the scenes share. A scene runs the real server on a simulated network, disk and clock, and
// each of this folder's other files has all the scenes about one subject.
import json
import server/scenarios { Reply, TestClient, anonymous, as_user, kill, start }
import ../drafting/placing { Spot }
import ../language { Language }
import ../main
import ../name { Name }
import ../passage { Passage, Piece }
import ../samples { federal_json }

pub fn with_server(scene: fn()) {
  scenarios.run(main.main, settings: ["ADMIN_NAME=admin", "ADMIN_PASSWORD=admin password"], scene)
}

pub fn kill_and_restart() {
  kill()
  start([])
}

pub fn log_in(name: Str) -> TestClient {
  as_user(name)
    .with_login(anonymous().post("/login", "name={name}&password={name}+password", :form))
}

// Returns the new drafter's id.
pub fn add_drafter(admin: TestClient, name: Str) -> Text {
  admin.post("/drafters", `{"name":"NAME","password":"NAME password"}`.replace("NAME", name))
    .text_at("id")
}

pub fn is_conflict(reply: Reply, code: Str) -> Bool {
  reply.status() == 409 and reply.text_at("error") == code
}

// For simulations, which try more orders if they don't spend their time on checking a large scheme.
pub const sections_only =
  `{"levels":[{"name":"section","numerals":"arabic"}],"styles":{"en":[S],"fr":[S]}}`
    .replace("S", `{"name":"plain","separator":", ","last_separator":" & ","range":"-","nouns":N}`)
    .replace("N", `{"section":{"one":"s. ","many":"ss. ","own":"this s."}}`)

pub const sections_and_parts = sections_only
  .replace(`{"levels"`, `{"groups":[GROUP],"levels"`)
  .replace("GROUP", `{"name":"part","numerals":"upper_roman","label":{"en":"PART","fr":"PARTIE"}}`)
  .replace(`{"section"`, `{"part":{"one":"Part ","many":"Parts ","own":"this Part"},"section"`)

pub const new_bill = `{"scheme":"federal","title":{"en":"Bees Act","fr":"Loi sur les abeilles"}}`

// A bill's path, and someone who works on it. A scene calls each provision by the name that it gave
// to `add`, even in a Spot. Where there can be several names, spaces separate them.
pub data Draft { client: TestClient, bill: Text, ids: Map<Text, Text> = Map() }

pub fn Draft.new(client: TestClient, body: Str = new_bill) -> Draft {
  Draft { client, bill: "/bills/{client.post("/bills", body).text_at("id")}" }
}

// Saves this scheme as "federal", and has a new drafter, Ann, start an empty bill under it.
pub fn start_draft(scheme: Str = federal_json) -> Draft {
  admin = log_in("admin")
  _ = admin.put("/schemes/federal", scheme)
  _ = add_drafter(admin, "ann")
  Draft(log_in("ann"))
}

// The same bill, in someone else's hands.
pub fn Draft.by(self, client: TestClient) -> Draft { Draft { ..self, client } }

pub fn Draft.ids_of(self, names: Str) -> List<Text> { names.words().map(name => @ids[name]) }

pub fn Draft.path(self, name: Str) -> Text { "{@bill}/provisions/{@ids[name]}" }

pub fn Draft.show(self, name: Str) -> Reply { @client.get(@path(name)) }

pub fn Draft.list(self) -> Reply { @client.get("{@bill}/provisions") }

pub fn Draft.flags(self) -> Reply { @client.get("{@bill}/flags") }

pub fn Draft.text(self, language: Language) -> Text {
  @client.get("{@bill}/text/{language.name}").body
}

// Each provision's number in English, in reading order.
pub fn Draft.numbers(self) -> List<Text> {
  listed = @list()
  List.filled_by(
    listed.int_at("provisions.size"),
    at => listed.text_at("provisions.{at}.number.en"),
  )
}

// This spells the JSON out, so that a change to how the server reads a Spot doesn't go unnoticed.
fn Draft.placement(self, at: Spot, level: Name?) -> Text {
  var body = json.object()
  if level is some(name) { body = body.put("level", name) }
  (side, other) = match at {
    :end => return body.finish()
    :before(name) => ("before", name)
    :after(name) => ("after", name)
    :under(name) => ("under", name)
  }

  body.object("at", json.object().put(side, @ids[other])).finish()
}

pub fn Draft.insert(self, at: Spot = :end, level: Name? = none) -> Reply {
  @client.post("{@bill}/provisions", @placement(at, level))
}

// Inserts a provision for each of these names.
pub fn Draft.add(edit self, names: Str, at: Spot = :end, level: Name? = none) {
  for name in names.words() { @ids[name] = @insert(at, level).text_at("id") }
}

pub fn Draft.move(self, name: Str, at: Spot, level: Name? = none) -> Reply {
  @client.post("{@path(name)}/move", @placement(at, level))
}

pub fn Draft.remove(self, name: Str) -> Reply { @client.delete(@path(name)) }

pub fn Draft.freeze(self) {
  expect log_in("admin").post("{@bill}/freeze", "").status() == 204
}

// A provision's two kinds of passage, and the fields that show each one's revision and wording.
pub table Kind | revision: Str   | rendered: Str {
  text         | "revision"      | "rendered"
  note         | "note_revision" | "rendered_note"
}

pub fn Draft.write(
  self,
  name: Str,
  kind: Kind,
  language: Language,
  written: Passage,
  revision: Int? = none,
) -> Reply {
  var body = json.object().put(kind.name, written)
  if revision is some(seen) { body = body.put("revision", seen) }
  @client.put("{@path(name)}/{kind.name}/{language.name}", body.finish())
}

// A citation of these provisions, to put in a passage.
pub fn Draft.citation(self, names: Str, style: Name? = none) -> Piece {
  samples.cite(@ids_of(names), style)
}

// Section 1, with subsections a, b and c.
pub fn draft_with_subsections() -> Draft {
  var draft = start_draft()
  draft.add("1")
  draft.add("a b c", :under("1"))
  draft
}

// Section 1 is in no Part. Part p1, "Hives", holds section 2, Division d1 with sections 3 and 4,
// and Division d2 with section 5. Part p2 holds Division d3, with section 6. Part p3 holds section
// 7, which has subsection 7.1.
pub fn draft_with_parts() -> Draft {
  var draft = start_draft()
  draft.add("1")
  draft.add("p1 p2 p3", :end, "part")
  draft.add("2", :under("p1"))
  draft.add("d1 d2", :under("p1"), "division")
  draft.add("d3", :under("p2"), "division")
  for (names, parent) in [("3 4", "d1"), ("5", "d2"), ("6", "d3"), ("7", "p3"), ("7.1", "7")] {
    draft.add(names, :under(parent))
  }

  _ = draft.write("p1", :text, :en, [:words("Hives")])
  draft
}

// Section 1, section 2 with subsections 2.1 and 2.2, and then Part p1, which holds section 3. Both
// of 2.2's notes cite 2.1.
pub fn draft_with_notes() -> Draft {
  var draft = start_draft()
  draft.add("1 2")
  draft.add("2.1 2.2", :under("2"))
  draft.add("p1", :end, "part")
  draft.add("3", :under("p1"))
  _ = draft.write("1", :text, :en, [:words("This Act is the Bees Act.")])

  exception: Passage = [:words("Exception — "), draft.citation("2.1")]
  for reply in [
    draft.write("1", :note, :en, [:words("Short title")]),
    draft.write("1", :note, :fr, [:words("Titre abrégé")]),
    draft.write("2.2", :note, :en, exception),
    draft.write("2.2", :note, :fr, exception),
    draft.write("3", :note, :en, [:words("Hives")]),
  ] {
    expect reply.status() == 204
  }

  draft
}
