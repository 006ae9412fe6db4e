import ./drafting/freezing
import ./drafting/removing
import ./name { Name }
import ./samples { add, bill_with_parts, empty_bill }
import ./state { State }

// Sections 1 to 7. Sections 5 and 7 have subsections (1) to (3), each with paragraphs (a) to (e).
// Section 6 has just paragraph (a). A provision's id is its number, as in "5.1.a".
fn sample() -> State {
  var state = empty_bill()
  for section in 1..=7 { add(edit state, "{section}", :end) }
  add(edit state, "6.a", :under("6"), "paragraph")
  for section in ["5", "7"] {
    for subsection in 1..=3 {
      id = "{section}.{subsection}"
      add(edit state, id, :under(section))
      for letter in "abcde".chars { add(edit state, "{id}.{letter}", :under(id)) }
    }
  }

  state
}

fn cited_in(
  state: State,
  here: Str,
  targets: Str,
  language: Language,
  style: Name? = none,
) -> Text {
  outline = Outline(state, "bill")
  citation = Citation { targets: targets.words().map(id => "{id}"), style }
  render(outline, outline.address(here) else panic("no such provision"), citation, language)
}

fn english(here: Str, targets: Str) -> Text { cited_in(sample(), here, targets, :en) }

fn french(style: Name, here: Str, targets: Str) -> Text {
  cited_in(sample(), here, targets, :fr, style)
}

test english {
  "1", "5.1.a"                   => "paragraph 5(1)(a)"
  "1", "6.a"                     => "paragraph 6(a)"

  // Nearby provisions
  "5.2.a", "5.1.a"               => "paragraph (1)(a)"
  "5.1.b", "5.1.a"               => "paragraph (a)"
  "5.1", "5.1.a"                 => "paragraph (a)"
  "5", "5.1.a"                   => "paragraph (1)(a)"
  "5.2.a", "5.1"                 => "subsection (1)"
  "7.1.b", "5.1.a"               => "paragraph 5(1)(a)"
  "5.1.b", "5.1.b"               => "this paragraph"
  "5.1.b", "5"                   => "this section"

  // Lists and ranges
  "1", "3 2"                     => "sections 2 and 3"
  "1", "4 2 3 3"                 => "sections 2 to 4"
  "5.1", "4 5 6"                 => "sections 4 to 6"
  "1", "1 3 4 5 7"               => "sections 1, 3 to 5 and 7"
  "1", "5.1.a 5.1.b 5.1.c 5.1.e" => "paragraphs 5(1)(a) to (c) and (e)"
  "1", "5.1.d 5.1.e 5.2.a"       => "paragraphs 5(1)(d), (e) and (2)(a)"
  "1", "4 5 5.1 6"               => "sections 4 to 6 and subsection 5(1)"

  // A nearby provision isn't shortened where it could be read as part of the one before.
  "7.2.a", "5.1.a 7.2.c"         => "paragraphs 5(1)(a) and 7(2)(c)"
  "7.1", "5.1.a 7.2"             => "paragraph 5(1)(a) and subsection 7(2)"
  "7.1", "5.1.a 5.2"             => "paragraph 5(1)(a) and subsection 5(2)"
  "5", "5 6 7 5.1"               => "sections 5 to 7 and subsection 5(1)"
}

test french {
  "le", "1", "5.1.a"                        => "l’alinéa 5(1)a)"
  "le", "1", "6.a"                          => "l’alinéa 6a)"
  "au", "5.2", "5.1.a 5.1.b 5.1.c"          => "aux alinéas (1)a) à c)"
  "au", "1", "3 5.1"                        => "à l’article 3 et au paragraphe 5(1)"
  "du", "5.1.a", "5.1"                      => "du présent paragraphe"
  "au", "7.1", "1 2 3"                      => "aux articles 1 à 3"

  // Alternatives
  "au-ou", "7.1", "1 2 3"                   => "à l’un des articles 1 à 3"
  "du-ou", "7.1", "1 2"                     => "des articles 1 ou 2"
  "du-ou", "7.1", "5.1.a 5.1.b 5.1.c 5.1.e" => "de l’un des alinéas 5(1)a) à c) ou e)"
  "le-ou", "7.1", "5.1.a 7.2"               => "l’alinéa 5(1)a) ou le paragraphe 7(2)"
}

test "a range doesn't swallow a provision that's inserted into it, or repealed" {
  var state = sample()
  freezing.freeze(edit state, "bill")
  add(edit state, "new", :after("3"))
  expect cited_in(state, "1", "2 3 4", :en) == "sections 2, 3 and 4"
  expect cited_in(state, "1", "2 3 new", :en) == "sections 2 to 3.1"

  removing.remove(edit state, "bill", "new")
  expect cited_in(state, "1", "2 3 4 5 6", :en, "or") == "any of sections 2, 3 or 4 to 6"
}

test "a citation can begin a sentence" {
  citation = Citation { targets: ["3", "7.1"], style: "au", is_capitalized: true }
  expect render(Outline(sample(), "bill"), [0], citation, :fr)
    == "À l’article 3 et au paragraphe 7(1)"
}

test "a range keeps a drafter's \"or\"" {
  expect cited_in(sample(), "7.1", "1 2 3", :en, "and") == "sections 1 to 3"
  for (targets, words) in [
    ("1 2 3", "any of sections 1 to 3"),
    ("1 2", "section 1 or 2"),
    ("5.1.a 5.1.b 5.1.c 5.1.e", "any of paragraphs 5(1)(a) to (c) or (e)"),
    ("1 2 3 5.1.a 5.1.b", "any of sections 1 to 3 or paragraph 5(1)(a) or (b)"),
  ] {
    expect cited_in(sample(), "7.1", targets, :en, "or") == words
  }

  citation = Citation { targets: ["1", "2", "3"], style: "or", is_capitalized: true }
  expect render(Outline(sample(), "bill"), [6, 0], citation, :en) == "Any of sections 1 to 3"
}

test "alternatives lose their \"any of\" when an insertion breaks the range" {
  var state = sample()
  freezing.freeze(edit state, "bill")
  add(edit state, "new", :after("1"))
  expect cited_in(state, "7.1", "1 2 3", :en, "or") == "section 1, 2 or 3"
}

test "`ranged` takes the place of `many` just where a range follows it" {
  var state = sample()
  _ = state.schemes.update("federal", scheme => {
    scheme.styles.en[0].nouns["section"].ranged = "all of sections "
  })

  for (targets, words) in [
    ("1", "section 1"),
    ("1 2", "sections 1 and 2"),
    ("1 2 3", "all of sections 1 to 3"),
    ("1 3 4 5 7", "all of sections 1, 3 to 5 and 7"),
    ("1 2 5.1 5.2 5.3", "sections 1 and 2 and subsections 5(1) to (3)"),
    ("3 4 5 5.1 6 7", "all of sections 3 to 7 and subsection 5(1)"),
    ("1 2 3 5.1 6 7", "all of sections 1 to 3, subsection 5(1) and sections 6 and 7"),
  ] {
    expect cited_in(state, "7.1", targets, :en) == words
  }
}

fn among_parts(style: Name, here: Str, targets: Str) -> Text {
  cited_in(bill_with_parts(), here, targets, if style is "and" | "or" { :en } else { :fr }, style)
}

test among_parts {
  // Sections are cited as if there were no groups.
  "and", "7.1", "1 2 3"      => "sections 1 to 3"
  "au-ou", "7.1", "4 5 6"    => "à l’un des articles 4 à 6"
  "and", "7.1", "2 3 5 6"    => "sections 2, 3, 5 and 6"
  "and", "p3", "7.1"         => "subsection 7(1)"
  "and", "p1", "1"           => "section 1"

  // Parts
  "or", "7.1", "p1 p2 p3"    => "any of Parts 1 to 3"
  "du", "7.1", "p1 p2 p3"    => "des parties 1 à 3"
  "le-ou", "7.1", "p3 p2 p1" => "l’une des parties 1 à 3"
  "or", "7.1", "p1 p2"       => "Part 1 or 2"
  "and", "7.1", "p3"         => "this Part"
  "au", "7.1", "p3"          => "à la présente partie"
  "and", "7.1", "p1 p3"      => "Parts 1 and 3"
  "and", "d2", "p1"          => "this Part"
  "and", "p1", "p1"          => "this Part"
  "and", "1", "p1"           => "Part 1"

  // Divisions
  "and", "3", "d2"           => "Division 2"
  "and", "2", "d1"           => "Division 1"
  "and", "p1", "d1"          => "Division 1"
  "and", "1", "d1"           => "Division 1 of Part 1"
  "and", "6", "d1"           => "Division 1 of Part 1"
  "and", "7.1", "d2"         => "Division 2 of Part 1"
  "du", "7.1", "d2"          => "de la section 2 de la partie 1"
  "le", "7.1", "d1 d2"       => "les sections 1 et 2 de la partie 1"
  "and", "3", "d1"           => "this Division"
  "and", "d1", "d1"          => "this Division"
  "and", "3", "d1 d2"        => "Divisions 1 and 2"
  "and", "3", "d1 d2 d3"     => "Divisions 1 and 2 of Part 1 and Division 1 of Part 2"
  "and", "3", "d1 d3"        => "this Division and Division 1 of Part 2"
  "or", "6", "d1 d3"         => "Division 1 of Part 1 or this Division"
}

test "a range of groups has their own numerals, and is broken by one that's inserted into it" {
  var state = bill_with_parts()
  _ = state.schemes.update("federal", scheme => {
    scheme.groups[0].numerals = :upper_roman
    scheme.groups[1].numerals = :upper_letters
  })

  add(edit state, "d", :after("d2"), "division")
  expect cited_in(state, "1", "d1 d2 d", :en, "or") == "any of Divisions A to C of Part I"
  freezing.freeze(edit state, "bill")
  add(edit state, "p", :after("p1"), "part")
  expect cited_in(state, "1", "p1 p2 p3", :en) == "Parts I, II and III"
  expect cited_in(state, "1", "p p2 p3", :en) == "Parts I.1 to III"
}
