// What the tests share: the scheme of Canada's federal statutes, and a bill that uses it.
import json
import ./drafting/inserting
import ./drafting/placing { Placement, Spot }
import ./language { Both, Language }
import ./outline { Outline }
import ./name { Name }
import ./passage { Citation, Piece, Targets }
import ./scheme { Scheme }
import ./state { Bill, State }

pub const federal_json: Str = embed "../schemes/federal.json"

pub fn federal() -> Scheme {
  json.decode_strict<Scheme>(federal_json) catch e { panic("{e}") }
}

// The federal scheme with only its first `count` groups. With none, it's as it was before Parts.
pub fn federal_with_groups(count: Size) -> Scheme {
  var scheme = federal()
  for group in scheme.groups.split_off(count) {
    for language in Language.all {
      for edit style in scheme.styles.get(language) {
        style.nouns.retain((name, _) => name != group.name)
      }
    }
  }

  scheme
}

// Its id is "bill".
pub fn empty_bill() -> State {
  var state = State {}
  state.schemes.put("federal", federal())
  state.bills.put("bill", Bill { title: Both { en: "Act", fr: "Loi" }, scheme: "federal" })
  state
}

pub fn add(edit state: State, id: Str, at: Spot, level: Name? = none) {
  inserting.insert(edit state, "bill", id, Placement { at, level })
}

// Each provision's id and number, as in "a=1 b=1(1)".
pub fn listing(state: State, language: Language) -> Text {
  outline = Outline(state, "bill")
  outline.reading_order()
    .map(address => "{outline.node(address).id}={outline.numbers(address).get(language)}")
    .join(" ")
}

// Sections a, b and c, with subsection b1 and its paragraph x.
pub fn three_sections() -> State {
  var state = empty_bill()
  for id in ["a", "b", "c"] { add(edit state, id, :end) }
  add(edit state, "b1", :under("b"))
  add(edit state, "x", :under("b1"))
  state
}

// Section 1 is in no Part. Part p1 holds section 2, Division d1 with sections 3 and 4, and Division
// d2 with section 5. Part p2 holds Division d3, with section 6. Part p3 holds section 7, which has
// subsection 7.1.
pub fn bill_with_parts() -> State {
  var state = empty_bill()
  add(edit state, "1", :end)
  for id in ["p1", "p2", "p3"] { add(edit state, id, :end, "part") }
  add(edit state, "2", :under("p1"))
  for (id, part) in [("d1", "p1"), ("d2", "p1"), ("d3", "p2")] {
    add(edit state, id, :under(part), "division")
  }

  for (id, group) in [
    ("7", "p3"),
    ("7.1", "7"),
    ("5", "d2"),
    ("3", "d1"),
    ("6", "d3"),
    ("4", "d1"),
  ] {
    add(edit state, id, :under(group))
  }

  state
}

pub fn cite(targets: Targets, style: Name? = none) -> Piece { :cite(Citation { targets, style }) }
