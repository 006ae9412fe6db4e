// In the federal scheme, a reader can always tell any one of some provisions from all of them.
import ./citation
import ./language { Language }
import ./outline { Outline }
import ./passage { Citation }
import ./samples { add, bill_with_parts, empty_bill, federal }

type Depth = Int where 0 <= it < 6
type Position = Int where 0 <= it < 5

fn id_of(depth: Int, position: Int) -> Text { "{depth}.{position}" }

// Five provisions at each level, with the next level's inside the second of them.
fn every_level() -> Outline {
  var state = empty_bill()
  for depth in 0..6 {
    for position in 0..5 {
      add(
        edit state,
        id_of(depth, position),
        if depth == 0 { :end } else { :under(id_of(depth - 1, 1)) },
      )
    }
  }

  Outline(state, "bill")
}

// The siblings from one position to another.
data Run { depth: Depth, from: Position, to: Position }
type Runs = List<Run> where it.size <= 4

fn Run.ids(self) -> List<Text> {
  List.filled_by((@to - @from).abs() + 1, at => id_of(@depth, min(@from, @to) + at))
}

fn is_for_alternatives(style: Str) -> Bool { style == "or" or style.ends_with("-ou") }

// It only sees the words, so it can't give two answers for citations that read the same.
fn offers_a_choice(words: Str) -> Bool {
  [" or ", "any of ", " ou ", "l’un ", "l’une "].any(sign => words.lower_ascii().contains(sign))
}

fn check_each_style(outline: Outline, here: Str, targets: List<Text>, is_capitalized: Bool) {
  if Set.of(targets).size < 2 { return }
  address = outline.address(here) else panic("it's in the bill")
  for language in Language.all {
    for style in outline.scheme.styles.get(language) {
      cited = Citation { targets, style: style.name, is_capitalized }
      words = citation.render(outline, address, cited, language)
      expect offers_a_choice(words) == is_for_alternatives(style.name)
    }
  }
}

test "two or more provisions as alternatives never read the same as all of them together" (
  here: (Depth, Position),
  runs: Runs,
  is_capitalized: Bool,
) {
  outline = every_level()
  for targets in runs.map(run => run.ids()) + [runs.flat_map(run => run.ids())] {
    check_each_style(outline, id_of(here.0, here.1), targets, is_capitalized)
  }
}

test "two or more Parts or Divisions as alternatives never read the same as all of them together" {
  var state = bill_with_parts()
  add(edit state, "d4", :after("d2"), "division")
  add(edit state, "p4", :end, "part")
  outline = Outline(state, "bill")
  (here, kind) = (each("1", "2", "3", "6", "p1"), each("p", "d"))
  for chosen in 0..16 {
    targets = [1, 2, 3, 4].filter(at => (chosen >> (at - 1)) % 2 == 1).map(at => "{kind}{at}")
    check_each_style(outline, here, targets, false)
  }
}

test "each French style has a twin for alternatives, which differs in nothing else" {
  (name, preposition) = each(("le", ""), ("au", "à "), ("du", "de "))
  scheme = federal()
  var twin = copy (scheme.style(:fr, name) else panic("no such style"))
  twin.name = "{name}-ou"
  twin.last_separator = " ou "
  for (level, words) in [
    ("part", "l’une des parties "),
    ("division", "l’une des sections "),
    ("section", "l’un des articles "),
    ("subsection", "l’un des paragraphes "),
    ("paragraph", "l’un des alinéas "),
    ("subparagraph", "l’un des sous-alinéas "),
    ("clause", "l’une des divisions "),
    ("subclause", "l’une des subdivisions "),
  ] {
    twin.nouns[level].ranged = preposition + words
  }

  expect scheme.styles.fr.has(twin)
}
