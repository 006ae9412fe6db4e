// What the tests share: the scheme of Canada's federal statutes, and a bill that uses it.
import json
import ./drafting { Placement, Spot }
import ./language { Both, Language }
import ./outline { Outline }
import ./name { Name }
import ./passage { Citation, Piece, Targets }
import ./scheme { Scheme }
import ./state { Bill, State }

pub const federal_json: Str = embed "../schemes/federal.json"

pub fn federal() -> Scheme {
  json.decode_strict<Scheme>(federal_json) catch e { panic("{e}") }
}

// The federal scheme with only its first `count` groups. With none, it's as it was before Parts.
pub fn federal_with_groups(count: Size) -> Scheme {
  var scheme = federal()
  for group in scheme.groups.split_off(count) {
    for language in Language.all {
      for edit style in scheme.styles.get(language) {
        style.nouns.retain((name, _) => name != group.name)
      }
    }
  }

  scheme
}

// Its id is "bill".
pub fn empty_bill() -> State {
  var state = State {}
  state.schemes.put("federal", federal())
  state.bills.put("bill", Bill { title: Both { en: "Act", fr: "Loi" }, scheme: "federal" })
  state
}

pub fn add(edit state: State, id: Str, at: Spot, level: Name? = none) {
  drafting.insert(edit state, "bill", id, Placement { at, level })
}

// Each provision's id and number, as in "a=1 b=1(1)".
pub fn listing(state: State, language: Language) -> Text {
  outline = Outline(state, "bill")
  outline.nodes.map((address, node) => "{node.id}={outline.number(address, language)}").join(" ")
}

pub fn cite(targets: Targets, style: Name? = none) -> Piece { :cite(Citation { targets, style }) }
