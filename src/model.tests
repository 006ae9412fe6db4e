// Makes generated edits to a bill and to a plain list, and checks the rules of NOTES.md after each.
// Every citation is read back from its wording, as a person would read it.
import server/saved_state
import ./drafting { Placement, Spot }
import ./language { Language }
import ./name { Name }
import ./outline { Outline }
import ./passage
import ./rendering
import ./samples { cite, empty_bill, federal }
import ./state { State }

// A provision's lineage is the ids of its parents, and then its own.
data Row {
  lineage: List<Text>,
  is_repealed: Bool = false,
  en: Set<Text> = Set(),
  fr: Set<Text> = Set(),
}

fn Row.id(self) -> Text { @lineage[@lineage.size - 1] }
fn Row.parents(self) -> List<Text> { copy @lineage[..@lineage.size - 1] }

fn Row.cited(self, language: Language) -> edit Set<Text> {
  if language is :en { @en } else { @fr }
}

data Model {
  rows: List<Row> = [],  // in reading order
  is_frozen: Bool = false,
  frozen_numbers: Map<Text, Text> = Map(),
}

fn Model.pick(self, choice: u8) -> Text { @rows[Int(choice) % @rows.size].id() }

fn Model.find(self, id: Str) -> Int { @rows.find_where(row => row.id() == id) else panic("no row") }

// Puts a provision, and what's inside it, at a spot.
fn Model.place(edit self, block: [Row], spot: Spot) {
  (parents, at) = match spot {
    :end => (List<Text>(), @rows.size)
    :before(id) => (@rows[@find(id)].parents(), @find(id))
    :after(id) => (@rows[@find(id)].parents(), @end_of(id))
    :under(id) => (@rows[@find(id)].lineage, @end_of(id))
  }

  for offset, row in block {
    lineage = parents + row.lineage[block[0].lineage.size - 1..]
    @rows.insert(at + offset, Row { ..row, lineage })
  }
}

fn Model.end_of(self, id: Text) -> Int { @find(id) + @rows.count(row => row.lineage.has(id)) }

type Side = before | after | under
data Where { side: Side, other: u8, skips_subsection: Bool }

type Step =
  | insert(Where)
  | move(u8, Where)
  | remove(u8)
  | freeze
  | write(u8, Language, u8, List<u8>)

fn Model.placement(self, where_to: Where) -> Placement {
  other = @pick(where_to.other)
  at: Spot = match where_to.side {
    :before => :before(other)
    :after => :after(other)
    :under => :under(other)
  }

  is_section = @rows[@find(other)].lineage.size == 1
  level: Name? = if where_to.skips_subsection and is_section and at is :under(_) {
    "paragraph"
  } else {
    none
  }

  Placement { at, level }
}

// If the bill refuses the step, this fails before it has changed the model.
fn take_step(edit state: State, edit model: Model, step: Step, new_id: Str) {
  match step {
    :insert(where_to) => {
      placement = model.placement(where_to)
      drafting.insert(edit state, "bill", new_id, placement)
      model.place([Row { lineage: [new_id] }], placement.at)
    }
    :move(choice, where_to) => {
      (id, placement) = (model.pick(choice), model.placement(where_to))
      drafting.move(edit state, "bill", id, placement)
      block = model.rows.filter(row => row.lineage.has(id))
      model.rows.retain(row => not row.lineage.has(id))
      model.place(block, placement.at)
    }
    :remove(choice) => {
      id = model.pick(choice)
      drafting.remove(edit state, "bill", id)
      for edit row in model.rows {
        if row.lineage.has(id) { row = Row { lineage: row.lineage, is_repealed: true } }
      }

      if not model.is_frozen { model.rows.retain(row => not row.is_repealed) }
    }
    :freeze => {
      drafting.freeze(edit state, "bill")
      model.is_frozen = true
    }
    :write(choice, language, run, others) => {
      // Citing all of one provision's siblings makes a range likely.
      (id, parents) = (model.pick(choice), model.rows[model.find(model.pick(run))].parents())
      siblings = model.rows.filter(row => row.parents() == parents and not row.is_repealed)
      targets = others.map(other => model.pick(other))
        + if run % 2 == 0 { siblings.map(row => row.id()) } else { [] }
      drafting.set_text(
        edit state,
        "bill",
        id,
        language,
        if targets.is_empty() { [] } else { [cite(targets)] },
      )
      at = model.find(id)
      model.rows[at].cited(language) = Set.of(targets)
    }
  }
}

// What a reader sees of a provision: its level, and its label after those of its parents.
data Printed { row: Row, level: Name, labels: List<Text> }

// The one provision of this level that `number` can mean, to a reader who starts from `context`.
fn look_up(bill: [Printed], context: [Text], level: Str, number: Str) -> Row {
  found = bill.filter(
    each_one => each_one.level == level and any kept in 0..each_one.labels.size {
      context.first_items(kept) == each_one.row.lineage[..kept]
        and each_one.labels[kept..].join("") == number.replace("\u{a0}", "")
    }
  )
  expect found.size == 1
  found[0].row
}

// The provisions that a citation's words lead to, from the provision `here`.
fn read_citation(bill: [Printed], here: Row, words: Str, language: Language) -> Set<Text> {
  style = federal().styles.get(language)[0]
  var found = Set<Text>(), context = here.lineage, level = ""
  for part in words.replace(style.last_separator, style.separator).split_text(style.separator) {
    var rest: Str = part, has_noun = false, own: Row? = none
    for name, nouns in style.nouns {
      if part == nouns.own {
        own = bill.first_where(one => one.level == name and here.lineage.has(one.row.id()))?.row
      } else if (part.strip_prefix(nouns.one) else part.strip_prefix(nouns.many)) is some(number) {
        (rest, level, has_noun) = (number, name, true)
      }
    }

    (from, to) = rest.cut_text(style.range)
    first = own else look_up(bill, context, level, from)
    if has_noun { expect look_up(bill, here.lineage, level, from) == first }
    last = if to is some(number) { look_up(bill, first.lineage, level, number) } else { first }
    expect last.parents() == first.parents()

    var is_inside = false
    for Printed { row, .. } in bill {
      if row == first { is_inside = true }
      if is_inside and row.parents() == first.parents() { expect found.add(row.id()) }
      if row == last { break }
    }

    context = last.lineage
  }

  found
}

fn check(state: State, edit model: Model) {
  outline = Outline(state, "bill")
  addresses = outline.nodes.keys()
  expect addresses.map(address => outline.node(address).id) == model.rows.map(row => row.id())

  for language in Language.all {
    bill = List.filled_by(addresses.size, at => Printed {
      row: model.rows[at],
      level: outline.scheme.levels[outline.node(addresses[at]).level].name,
      labels: model.rows[at].lineage.map(
        id => outline.node(addresses[model.find(id)]).label.get(language)
      ),
    })

    for at, row in model.rows {
      provision = state.provision("bill", row.id())
      expect addresses[at].size == row.lineage.size and provision.is_repealed == row.is_repealed
      expect (passage.mismatch(provision.text) is not none) == (row.en != row.fr)
      if row.cited(language).is_empty() { continue }
      words = rendering.provision_text(outline, addresses[at], provision, language)
      expect read_citation(bill, row, words, language) == row.cited(language)
      expect row.cited(language).all(id => not model.rows[model.find(id)].is_repealed)
    }
  }

  numbers = addresses.map(address => outline.number(address, :en))
  expect Set.of(numbers).size == numbers.size
  if model.is_frozen {
    for at, row in model.rows {
      expect model.frozen_numbers.get_or_insert(row.id(), numbers[at]) == numbers[at]
    }
  }

  expect state.provisions.size() == model.rows.size
  expect state.bill("bill").text_size
    == state.provisions.all().values().sum(one => passage.size(one.text))
}

// Four sections. The first has a subsection with nine paragraphs, so that there's a paragraph (i),
// and the first paragraph has a subparagraph (i). Both of those have a clause.
fn starting_bill() -> (State, Model) {
  var state = empty_bill(), model = Model {}
  var spots = List.filled(4, Spot.end) + [Spot.under("0")] + List.filled(9, Spot.under("4"))
  spots.extend([Spot.under("5"), :under("14"), :under("13"), :under("16")])
  for index, spot in spots {
    samples.add(edit state, "{index}", spot)
    model.place([Row { lineage: ["{index}"] }], spot)
  }

  (state, model)
}

type Steps = List<Step> where it.size <= 25

test "no sequence of edits breaks a rule or misleads a reader" (steps: Steps) {
  set_time_limit(120s)
  var (state, model) = starting_bill()
  for index, step in steps {
    if model.rows.is_empty() { break }
    var after = copy state, tx = saved_state.fake_tx("ann", Moment.epoch())
    take_step(edit after, edit model, step, "new {index}") catch refusal {
      expect refusal.status == 409
      continue
    }

    saved_state.run_rules(state, after, edit tx)
    expect tx.broken_rule is none
    state = after
    check(state, edit model)
  }
}
