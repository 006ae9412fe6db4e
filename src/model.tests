// Makes generated edits to a bill and to a plain list, and checks the rules of NOTES.md after each.
// Every citation is read back from its wording, as a person would read it.
import server/saved_state
import ./drafting/freezing
import ./drafting/inserting
import ./drafting/moving
import ./drafting/placing { Placement, Spot }
import ./drafting/removing
import ./drafting/writing
import ./language { Both, Language }
import ./name { Name }
import ./number { Number }
import ./outline { Outline }
import ./passage { Citation, Kind, Passage }
import ./reader { Reader }
import ./rendering
import ./samples { cite, empty_bill, federal }
import ./scheme { Scheme }
import ./state { State, administrator_role }
import ./views { View }

// A row's level is one of these, or a position in the scheme's `levels`.
const part_level = -20
const division_level = -10
const no_level = -1

// All that the model keeps of a text or a note in one language.
data Written { targets: Set<Text> = Set(), revision: Int = 0 }

// A provision's lineage is the ids of its parents, groups included, and then its own.
data Row {
  lineage: List<Text>,
  level: Int = no_level,  // until it's placed
  is_repealed: Bool = false,
  text: Both<Written> = unwritten(),
  note: Both<Written> = unwritten(),
}

fn unwritten() -> Both<Written> { Both { en: Written {}, fr: Written {} } }

fn Row.id(self) -> Text { @lineage[@lineage.size - 1] }
fn Row.parents(self) -> List<Text> { copy @lineage[..@lineage.size - 1] }

fn Row.is_group(self) -> Bool { @level < no_level }

// Whether the two are numbered in one sequence.
fn Row.is_numbered_with(self, other: Row) -> Bool {
  @level == other.level and (@level == 0 or @parents() == other.parents())
}

fn Row.can_be_cited_with(self, other: Row) -> Bool {
  @level == other.level or not (@is_group() or other.is_group())
}

fn Row.written(self, kind: Kind) -> edit Both<Written> {
  if kind is :text { @text } else { @note }
}

fn Row.cites(self, id: Str) -> Bool {
  Kind.all.any(kind => @written(kind).en.targets.has(id) or @written(kind).fr.targets.has(id))
}

fn Row.is_flagged(self) -> Bool {
  Kind.all.any(kind => @written(kind).en.targets != @written(kind).fr.targets)
}

fn Row.revisions(self, kind: Kind) -> Both<Int> {
  Both { en: @written(kind).en.revision, fr: @written(kind).fr.revision }
}

fn Row.repeal(edit self) {
  @is_repealed = true
  for kind in Kind.all {
    for language in Language.all { @written(kind).get(language).targets = Set() }
  }
}

data Model {
  scheme: Scheme,
  rows: List<Row> = [],  // in reading order
  is_frozen: Bool = false,
  frozen_numbers: Map<Text, Text> = Map(),
}

fn Model.find(self, id: Str) -> Int { @rows.find_where(row => row.id() == id) else panic("no row") }

fn Model.row(self, id: Str) -> Row { @rows[@find(id)] }

fn Model.level_names(self) -> Map<Int, Text> {
  var names: Map<Int, Text> = Map.of_pairs([(part_level, "part"), (division_level, "division")])
  for level, named in @scheme.levels { names[level] = named.name }
  names
}

fn Model.end_of(self, id: Text) -> Int { @find(id) + @rows.count(row => row.lineage.has(id)) }

type Edit =
  | insert(Text, Placement)
  | move(Text, Placement)
  | remove(Text)
  | freeze
  | write(Text, Kind, Language, Passage, seen: Int?)

// Returns the code of each reason to refuse the edit. If there are any, discard the model.
fn Model.apply(edit self, change: Edit) -> List<Text> {
  var reasons = List<Text>()
  match change {
    :insert(id, placement) => reasons = @place([Row { lineage: [id] }], placement)
    :move(id, placement) => {
      if @is_frozen { reasons.push("frozen") }
      if placement.at is :before(other) | :after(other) | :under(other)
          and @row(other).lineage.has(id) {
        return reasons + ["circular"]
      }

      block = @rows.filter(row => row.lineage.has(id))
      @rows.retain(row => not row.lineage.has(id))
      if @parents_at(placement.at) == block[0].parents()
          and @scheme.levels.find_where(level => placement.level == level.name) is some(named)
          and not block[0].is_group()
          and not @give_level(block[0].parents(), named) {
        return reasons + ["wrong_level"]
      }

      reasons.append(@place(block, placement))
    }
    :remove(id) => {
      if @row(id).is_repealed { reasons.push("repealed") }
      inside = Set.of(@rows.filter(row => row.lineage.has(id)).map(row => row.id()))
      for edit row in @rows {
        if inside.has(row.id()) {
          row.repeal()
        } else if inside.any(target => row.cites(target)) {
          reasons.push("cited")
        }
      }

      if not @is_frozen { @rows.retain(row => not row.is_repealed) }
    }
    :freeze => @is_frozen = true
    :write(id, kind, language, written, seen) => {
      reasons = @faults(id, targets_in(written))
      if kind is :note and @row(id).is_group() { reasons.push("wrong_level") }
      at = @find(id)
      edit kept = @rows[at].written(kind).get(language)
      if reasons.is_empty() and seen is some(revision) and revision != kept.revision {
        reasons.push("stale")
      }

      kept = Written { targets: Set.of(targets_in(written)), revision: kept.revision + 1 }
    }
  }

  reasons
}

fn targets_in(written: Passage) -> List<Text> {
  if written is [:cite(citation)] { citation.targets.map(target => target) } else { [] }
}

// The reasons to refuse a text or a note that cites these targets.
fn Model.faults(self, id: Text, targets: List<Text>) -> List<Text> {
  var reasons = List<Text>()
  if (targets + [id]).any(named => @row(named).is_repealed) { reasons.push("repealed") }
  if targets.any(target => not @row(target).can_be_cited_with(@row(targets[0]))) {
    reasons.push("mixed_targets")
  }

  reasons
}

fn Model.parents_at(self, spot: Spot) -> List<Text> {
  match spot {
    :end => []
    :before(id) | :after(id) => @row(id).parents()
    :under(id) => @row(id).lineage
  }
}

// Gives a level to the provisions that have these parents, and fits what's inside them under it.
// Returns false if the scheme has no level left for one.
fn Model.give_level(edit self, parents: List<Text>, named: Int) -> Bool {
  var changed = Set<Text>()
  for at, row in copy @rows {
    if row.parents() == parents and not row.is_group() {
      @rows[at].level = named
      changed.add(row.id())
    } else if row.parents().last() is some(parent) and changed.has(parent) {
      above = @row(parent).level
      if not @fits(above, row.level) { @rows[at].level = above + 1 }
      if not @fits(above, @rows[at].level) { return false }
      changed.add(row.id())
    }
  }

  true
}

// Puts a provision, and what's inside it, at a spot. Returns the reasons to refuse that.
fn Model.place(edit self, block: [Row], placement: Placement) -> List<Text> {
  parents = @parents_at(placement.at)
  at = match placement.at {
    :end => @rows.size
    :before(id) => @find(id)
    :after(id) | :under(id) => @end_of(id)
  }

  var reasons = List<Text>()
  if parents.any(id => @row(id).is_repealed) { reasons.push("repealed") }
  for offset, row in block {
    var placed = Row { ..row, lineage: parents + row.lineage[block[0].lineage.size - 1..] }
    asked = @level_names().filter_map((level, name) => {
      if offset == 0 and placement.level == name { level } else { none }
    })

    placed.level = @level_for(placed, asked.first()) else return reasons + ["wrong_level"]
    @rows.insert(at + offset, placed)
  }

  var has_group = Set<List<Text>>()
  for row in @rows {
    if row.is_group() {
      has_group.add(row.parents())
    } else if has_group.has(row.parents()) {
      return reasons + ["wrong_level"]
    }
  }

  reasons
}

// The level that a row gets in its new place, or none if it can't have one there.
fn Model.level_for(self, row: Row, asked: Int?) -> Int? {
  parent_level = if row.parents().last() is some(parent) { @row(parent).level } else { no_level }
  if row.is_group() or (asked else 0) < no_level {
    level = asked else row.level
    is_in_place = parent_level == if level == part_level { no_level } else { part_level }
    return if is_in_place and (row.level == no_level or row.level == level) { level } else { none }
  }

  above = max(parent_level, no_level)
  shared =
    @rows.first_where(other => other.parents() == row.parents() and not other.is_group())?.level
  level = asked else shared else if @fits(above, row.level) { row.level } else { above + 1 }
  if @fits(above, level) and level == (shared else level) { level } else { none }
}

// Whether `level` is below `above`, with only optional levels between them.
fn Model.fits(self, above: Int, level: Int) -> Bool {
  for next in above + 1..@scheme.levels.size {
    if next == level { return true }
    if not @scheme.levels[next].is_optional { break }
  }

  false
}

// A step is an edit as it's generated, which picks its provisions by number. A text and a note have
// a case each, so that about a third of the steps write something.
type Step = insert(Where) | move(u8, Where) | remove(u8) | freeze | text(Writing) | note(Writing)

type Side = before | after | under | end
type LevelChoice = unnamed | skipping_one | named(u8) | part | division
data Where { side: Side, other: u8, level: LevelChoice }

data Writing {
  choice: u8,
  language: Language,
  style: u8,
  is_capitalized: Bool,
  run: u8,
  others: List<u8>,
  seen: u8,
}

fn Model.pick(self, choice: u8) -> Text { @rows[Int(choice) % @rows.size].id() }

fn Model.edit_for(self, step: Step, new_id: Str) -> Edit {
  match step {
    :insert(where_to) => :insert(new_id, @placement(where_to))
    :move(choice, where_to) => :move(@pick(choice), @placement(where_to))
    :remove(choice) => :remove(@pick(choice))
    :freeze => :freeze
    :text(drawn) => @write_for(:text, drawn)
    :note(drawn) => @write_for(:note, drawn)
  }
}

fn Model.write_for(self, kind: Kind, drawn: Writing) -> Edit {
  (id, language) = (@pick(drawn.choice), drawn.language)
  revision = revision_near(@row(id).revisions(kind).get(language), drawn.seen)
  :write(id, kind, language, @passage(drawn), revision)
}

fn revision_near(present: Int, choice: u8) -> Int? {
  match choice % 8 {
    0..=2 => none
    3..=5 => present
    6 => present - 1
    else => present + 1
  }
}

fn Model.passage(self, drawn: Writing) -> Passage {
  Writing { language, run, others, .. } = drawn

  // Citing all of one provision's siblings makes a range likely.
  chosen = @row(@pick(run))
  siblings =
    @rows.filter(row => run % 2 == 0 and row.is_numbered_with(chosen) and not row.is_repealed)
  var targets = others.map(other => @pick(other)) + siblings.map(row => row.id())

  // Otherwise, nearly every citation in a bill with groups would be refused.
  if run % 8 < 6 {
    targets.retain(target => @row(target).can_be_cited_with(chosen))
  }

  if targets.is_empty() { return [] }
  styles = @scheme.styles.get(language)
  style = styles[Int(drawn.style) % styles.size].name
  citation = Citation { targets, style, is_capitalized: drawn.is_capitalized }
  [:cite(citation)]
}

fn Model.placement(self, where_to: Where) -> Placement {
  other = @pick(where_to.other)
  at: Spot = match where_to.side {
    :before => :before(other)
    :after => :after(other)
    :under => :under(other)
    :end => :end
  }

  level = match where_to.level {
    :unnamed => return Placement { at }
    :part => return Placement { at, level: "part" }
    :division => return Placement { at, level: "division" }
    :skipping_one => max(@row(other).level, no_level) + 2
    :named(choice) => Int(choice)
  }

  Placement { at, level: @scheme.levels[level % @scheme.levels.size].name }
}

fn make_edit(edit state: State, change: Edit) {
  match change {
    :insert(id, placement) => inserting.insert(edit state, "bill", id, placement)
    :move(id, placement) => moving.move(edit state, "bill", id, placement)
    :remove(id) => removing.remove(edit state, "bill", id)
    :freeze => freezing.freeze(edit state, "bill")
    :write(id, kind, language, written, seen) =>
      writing.set_passage(edit state, "bill", id, kind, language, written, seen)
  }
}

// The bill has to refuse the edit just when the model does, and for one of the model's reasons.
fn edit_both(edit state: State, edit model: Model, change: Edit) {
  role = if change is :freeze { administrator_role } else { 0 }
  var after = copy state
  var expected = copy model
  var tx = saved_state.fake_tx("ann", Moment.epoch(), role)
  reasons = expected.apply(change)
  make_edit(edit after, change) catch refusal {
    expect refusal.status == 409 and reasons.has("{refusal.code}")
    return
  }

  expect reasons == []
  saved_state.run_rules(state, after, edit tx)
  expect tx.broken_rule is none
  (state, model) = (after, expected)
}

// Compares what the routes would show with the model.
fn check(state: State, edit model: Model) {
  shown = views.all(state, "bill").provisions
  check_views(shown, model)
  check_flags(state, shown, model)
  outline = Outline(state, "bill")
  for language in Language.all {
    check_lines(rendering.bill_text(state, "bill", language), shown, model, language)
    check_citations(Reader(outline, language), shown, model, language)
  }

  check_numbers(state, shown, edit model)
  check_quotas(state, model)
}

// After this, `shown` and the model's rows are known to be in the same order.
fn check_views(shown: [View], model: Model) {
  expect shown.map(view => view.id) == model.rows.map(row => row.id())
  for at, row in model.rows {
    view = shown[at]
    expect view.parent == row.parents().last() and view.is_repealed == row.is_repealed
    expect view.level == model.level_names()[row.level]
    expect view.revision == row.revisions(:text) and view.note_revision == row.revisions(:note)
    citing = model.rows.filter(other => other.cites(row.id()))
    expect view.cited_by.sorted() == citing.map(other => other.id()).sorted()
  }
}

fn check_flags(state: State, shown: [View], model: Model) {
  for at, row in model.rows { expect (shown[at].mismatch is not none) == row.is_flagged() }
  expect views.flags(state, "bill").flags.map(flag => (flag.id, flag.number))
    == shown.filter(view => view.mismatch is not none).map(view => (view.id, view.number))
}

fn check_lines(bill_text: Str, shown: [View], model: Model, language: Language) {
  lines = bill_text.lines()
  var next_line = 2
  for at, row in model.rows {
    outer = row.parents().map(id => model.row(id)).filter(parent => not parent.is_group())
    if outer.any(parent => parent.is_repealed) { continue }
    if row.is_group() and at > 0 {
      expect lines[next_line] == ""
      next_line += 1
    }

    note = shown[at].rendered_note.get(language)
    expect note.is_empty() == row.note.get(language).targets.is_empty()
    if not note.is_empty() {
      expect lines[next_line] == "  ".repeat(outer.size) + "[{note}]"
      next_line += 1
    }

    (line, words) = (lines[next_line], shown[at].rendered.get(language))
    next_line += 1
    expect line.size - line.trim_start().size == 2 * outer.size and line.ends_with(words)
    if row.parents().is_empty() or row.level == 0 {
      expect line.starts_with(shown[at].number.get(language))
    }
  }

  expect next_line == lines.size
}

// Each citation has just the meaning that its drafter gave it, and its targets are in force.
fn check_citations(reader: Reader, shown: [View], model: Model, language: Language) {
  for at, row in model.rows {
    for kind in Kind.all {
      targets = row.written(kind).get(language).targets
      if targets.is_empty() { continue }
      rendered = if kind is :text { shown[at].rendered } else { shown[at].rendered_note }
      expect reader.meanings(row.id(), rendered.get(language)) == [targets.keys().sorted()]
      expect targets.all(id => not model.row(id).is_repealed)
    }
  }
}

// This also has the model remember each frozen number that it sees for the first time.
fn check_numbers(state: State, shown: [View], edit model: Model) {
  numbers = shown.map(view => view.number.en)
  expect Set.of(numbers).size == numbers.size
  was_frozen = not model.frozen_numbers.is_empty()
  for at, row in model.rows {
    number = number_of(state, row)
    earlier = model.rows[..at].filter(other => other.is_numbered_with(row))
    if earlier.last() is some(previous) { expect number_of(state, previous).is_before(number) }
    if was_frozen and not model.frozen_numbers.has(row.id()) {
      is_last = not model.rows[at + 1..].any(other => other.is_numbered_with(row))
      expect number.decimals.is_empty() == is_last
    }

    if model.is_frozen {
      expect model.frozen_numbers.get_or_insert(row.id(), numbers[at]) == numbers[at]
    } else {
      expect number == Number { whole: earlier.size + 1 }
    }
  }
}

// The quotas count just what the bill has.
fn check_quotas(state: State, model: Model) {
  expect state.provisions.size() == model.rows.size
  expect state.bill("bill").text_size
    == state.provisions.all().values().sum(one => passage.size(one.text) + passage.size(one.note))
}

fn number_of(state: State, row: Row) -> Number {
  state.siblings_of("bill", row.id()).number_of(row.id())
}

// Four sections. The first has a subsection with nine paragraphs, so that there's a paragraph (i),
// and the first paragraph has a subparagraph (i). Both of those have a clause.
fn starting_bill() -> (State, Model) {
  var state = empty_bill(), model = Model { scheme: federal() }
  var spots = List.filled(4, Spot.end) + [Spot.under("0")] + List.filled(9, Spot.under("4"))
  spots.extend([Spot.under("5"), :under("14"), :under("13"), :under("16")])
  for index, at in spots {
    edit_both(edit state, edit model, :insert("{index}", Placement { at }))
  }

  (state, model)
}

// A section, and then three Parts. The first has a section and three Divisions, of which one is
// empty. The second has a Division, and the third a section with a subsection.
fn starting_bill_with_groups() -> (State, Model) {
  var state = empty_bill(), model = Model { scheme: federal() }
  var placements = [Placement {}] + List.filled(3, Placement { level: "part" })
  for parent in ["1", "3", "5"] { placements.push(Placement { at: :under(parent) }) }
  for part in ["1", "1", "1", "2"] {
    placements.push(Placement { at: :under(part), level: "division" })
  }

  for division in ["7", "7", "9", "10"] { placements.push(Placement { at: :under(division) }) }
  for index, placement in placements {
    edit_both(edit state, edit model, :insert("{index}", placement))
  }

  (state, model)
}

type Steps = List<Step> where it.size <= 25

// A freeze among random steps comes early, so the draft has steps of its own.
fn try_steps(edit state: State, edit model: Model, draft: [Step], later: [Step]) {
  for index, step in draft.filter(step => step is not :freeze) + [Step.freeze] + later {
    if model.rows.is_empty() { break }
    edit_both(edit state, edit model, model.edit_for(step, "new {index}"))
    check(state, edit model)
  }
}

test "no sequence of edits breaks a rule, is wrongly refused or misleads a reader" (
  draft: Steps,
  later: Steps,
) {
  set_time_limit(120s)
  var (state, model) = starting_bill()
  try_steps(edit state, edit model, draft, later)
}

test "no sequence of edits among groups breaks a rule, is wrongly refused or misleads a reader" (
  draft: Steps,
  later: Steps,
) {
  set_time_limit(120s)
  var (state, model) = starting_bill_with_groups()
  try_steps(edit state, edit model, draft, later)
}

// Random steps seldom find the few places where a group can go, so this tries them all.
test "every insertion and move in a bill with groups does what the model does" {
  set_time_limit(120s)
  (start, model) = starting_bill_with_groups()
  ids = model.rows.map(row => row.id())
  spots = [Spot.end] + ids.flat_map(id => [Spot.before(id), :after(id), :under(id)])
  levels: List<Name?> = [none, "part", "division", "section"]
  moved = each(["new", "0", "1", "3", "5", "6", "7", "10", "12"])
  for at in spots {
    for level in levels {
      var state = copy start, expected = copy model
      placement = Placement { at, level }
      change: Edit = if moved == "new" {
        :insert(moved, placement)
      } else {
        :move(moved, placement)
      }

      edit_both(edit state, edit expected, change)
      if expected.rows != model.rows { check(state, edit expected) }
    }
  }
}

// Sections a and b, and a Part with section c. Each has two provisions, which in b are paragraphs.
// The second of each has more inside it, and in c those reach the innermost level.
fn starting_bill_with_pairs() -> (State, Model) {
  var state = empty_bill(), model = Model { scheme: federal() }
  var added = List<(Text, Placement)>()
  for id in ["a", "b"] { added.push((id, Placement {})) }
  added.push(("part", Placement { level: "part" }))
  added.push(("c", Placement { at: :under("part") }))
  for (section, level, depth) in [
    ("a", "subsection", 3),
    ("b", "paragraph", 2),
    ("c", "subsection", 4),
  ] {
    for at in 1..=2 {
      added.push(("{section}{at}", Placement { at: :under(section), level }))
    }

    for at in 2..2 + depth {
      added.push(("{section}{at + 1}", Placement { at: :under("{section}{at}") }))
    }
  }

  for (id, placement) in added { edit_both(edit state, edit model, :insert(id, placement)) }
  (state, model)
}

// Random steps seldom keep a provision under its parent while they name a level that fits there.
test "every move that names a level does what the model does" {
  set_time_limit(120s)
  (start, model) = starting_bill_with_pairs()
  spots = [Spot.end] + model.rows.flat_map(row => [Spot.before(row.id()), :under(row.id())])
  moved = each(["a", "a1", "a2", "a3", "b1", "b2", "c", "c1", "c2"])
  for at in spots {
    for level in model.scheme.levels {
      var state = copy start, expected = copy model
      edit_both(edit state, edit expected, :move(moved, Placement { at, level: level.name }))
      if expected.rows != model.rows { check(state, edit expected) }
    }
  }
}
