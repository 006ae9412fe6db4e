// Generates schemes, and reads citations back under each one that's accepted.
import ./citation
import ./drafting/freezing
import ./drafting/moving
import ./drafting/placing { Placement }
import ./language { Language }
import ./outline { Outline }
import ./passage { Citation }
import ./reader { Reader }
import ./rendering
import ./samples { add, empty_bill, federal }
import ./scheme { Mark, Marks, Numerals, Scheme, inner_group, outer_group }
import ./state { State }
import ./style { Phrase }

// There are few of these, and they overlap, so that two parts of a scheme often clash.
const marks: List<Mark> = ["", "-", "(", ")", " ", ",", "--", ")(", "\u{a0}", "§ ", "à", "\n"]

const phrases: List<Text> = (
  "-|, |.| to | and | à | a | i |(|)|§|, and | - | |1|\n|and|\u{200b}"
    + "|s|section |Section |part |part (|part a |part i|this part"
    + "|Part |Division |this Part| of |, Part "
).split('|').map(phrase => "{phrase}")

type Choice = listed(u8) | other(Phrase)

type Tweak =
  | numerals(u8, Numerals)
  | toggle_optional(u8)
  | marks(u8, u8, u8)
  | plain_marks(u8, u8, u8)
  | other_marks(u8, Marks)
  | phrase(u8, u8, Choice)
  | joiner(u8, u8, u8)
  | group_numerals(u8, Numerals)
  | group_phrase(u8, u8, u8)

fn pick<T: Copy>(items: [T], choice: u8) -> T { items[Int(choice) % items.size] }

fn tweak(edit scheme: Scheme, language: Language, change: Tweak) {
  match change {
    :numerals(level, numerals) => scheme.levels[level % 4].numerals = numerals
    :toggle_optional(level) =>
      scheme.levels[level % 4].is_optional = not scheme.levels[level % 4].is_optional
    :marks(level, before, after) => scheme.levels[level % 4].marks.get(language) = Marks {
      before: pick(marks, before),
      after: pick(marks, after),
    }
    :plain_marks(level, before, after) =>
      tweak(edit scheme, language, :marks(level, before % 2, after % 2))
    :other_marks(level, given) => scheme.levels[level % 4].marks.get(language) = given
    :joiner(style, place, choice) =>
      tweak(edit scheme, language, :phrase(style, place % 3, :listed(choice)))
    :group_numerals(group, numerals) => scheme.groups[group % 2].numerals = numerals
    :group_phrase(style_choice, place, choice) => {
      (group, text) = (copy scheme.groups[place % 2].name, pick(phrases, choice))
      edit nouns = scheme.styles.get(language)[style_choice % 2].nouns[group]
      match place % 7 {
        0 => nouns.one = text
        1 => nouns.many = text
        2 => nouns.own = text
        3 => nouns.ranged = text
        4 => scheme.groups[place % 2].label.get(language) = text
        else => nouns.within = text
      }
    }
    :phrase(style_choice, place, choice) => {
      text = match choice {
        :listed(index) => pick(phrases, index)
        :other(given) => given
      }

      level = copy scheme.levels[place % 4].name
      edit style = scheme.styles.get(language)[style_choice % 2]
      match place % 19 {
        0 => style.separator = text
        1 => style.last_separator = text
        2 => style.range = text
        3..=6 => style.nouns[level].one = text
        7..=10 => style.nouns[level].many = text
        11..=14 => style.nouns[level].own = text
        else => style.nouns[level].ranged = text
      }
    }
  }
}

// Starts from the federal scheme's first four levels, and keeps each tweak that's accepted.
fn accepted_scheme(language: Language, tweaks: [Tweak]) -> Scheme {
  var scheme = federal()
  scheme.levels.truncate(4)
  for each_language in Language.all {
    for edit style in scheme.styles.get(each_language) {
      style.nouns.retain((name, _) => not name.ends_with("clause"))
    }
  }

  for change in tweaks {
    var tried = copy scheme
    tweak(edit tried, language, change)
    if tried.flaw() is none { scheme = tried }
  }

  scheme
}

// Puts three provisions under this one, and so on down. Where a level is optional, some skip it.
fn fill(edit state: State, scheme: Scheme, parent: Str, level: Int) {
  for index in 0..3 {
    id = "{parent}/{index}"
    add(edit state, id, if parent == "" { :end } else { :under(parent) }, scheme.levels[level].name)
    inner = [level + 1, level + 2, level + 3].filter(next => scheme.can_nest(level, next))

    // allow(may-not-terminate): each call is at a deeper level.
    if not inner.is_empty() { fill(edit state, scheme, id, inner[index % inner.size]) }
  }
}

// A frozen bill with every shape that the scheme allows, and in-between numbers at each level.
fn full_bill(scheme: Scheme) -> State {
  var state = empty_bill()
  state.schemes.put("federal", scheme)
  fill(edit state, scheme, "", 0)
  for part in ["a", "b", "c"] {
    add(edit state, part, :end, "part")
    for at in 0..3 { add(edit state, "{part}{at}", :under(part), "division") }
  }

  moving.move(edit state, "bill", "/1", Placement { at: :before("a0") })
  moving.move(edit state, "bill", "/2", Placement { at: :under("b1") })
  freezing.freeze(edit state, "bill")
  for id in ["/0", "/0/0", "/0/0/0", "/0/0/0/0", "a", "b0"] {
    level = scheme.level(state.level("bill", id)).name
    add(edit state, "before {id}", :before(id), level)
    add(edit state, "after {id}", :after(id), level)
  }

  state
}

type Tweaks = List<Tweak> where it.size <= 30
type Others = List<u8> where it.size <= 4

// `run` picks a provision whose siblings are cited too, which makes a range.
data Cited { here: u8, first: u8, others: Others, run: u8?, style: u8, is_capitalized: Bool }
type Citations = List<Cited> where it.size <= 10

test "under any scheme that's accepted, a citation has just the meaning that it was given" (
  language: Language,
  tweaks: Tweaks,
  citations: Citations,
) {
  set_time_limit(120s)
  scheme = accepted_scheme(language, tweaks)
  state = full_bill(scheme)
  outline = Outline(state, "bill")
  (reader, ids) = (Reader(outline, language), outline.nodes.map((_, node) => node.id))
  parts = ids.filter(id => state.level("bill", id) == outer_group)
  divisions = ids.filter(id => state.level("bill", id) == inner_group)
  others = ids.filter(id => state.level("bill", id) >= 0)

  // No mark or phrase adds a line to the bill. Each group has a blank one.
  printed = rendering.bill_text(state, "bill", language)
  expect printed.char_list().count(char => char.is_unsafe_to_print())
    == ids.size + parts.size + divisions.size + 2

  // These cite the same shapes each time, so that a clash doesn't also need a lucky citation.
  usual = List.filled_by(12, at => Cited {
    here: u8(at * 7),
    first: u8(at * 5),
    others: [u8(at * 5 + at % 3)],
    run: if at % 2 == 0 { u8(at) } else { none },
    style: u8(at / 2),
    is_capitalized: at % 3 == 0,
  })

  // Each is tried on the Parts, on the Divisions, and on the other provisions.
  for (cited, kind) in (citations + usual).flat_map(one => [
    (one, parts),
    (one, divisions),
    (one, others),
  ]) {
    here = pick(ids, cited.here)
    var targets = [pick(kind, cited.first)] + cited.others.map(other => pick(kind, other))
    if cited.run is some(choice) {
      targets.append(state.children("bill", state.provision("bill", pick(kind, choice)).parent))
    }

    style = pick(scheme.styles.get(language), cited.style).name
    address = outline.address(here) else panic("it's in the bill")
    words = citation.render(
      outline,
      address,
      Citation { targets, style, is_capitalized: cited.is_capitalized },
      language,
    )
    expect not words.chars.any(char => char.is_unsafe_to_print())
    expect reader.meanings(here, words) == [Set.of(targets).keys().sorted()]
  }
}
