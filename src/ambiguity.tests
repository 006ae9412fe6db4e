import ./samples { federal }
import ./scheme { Flaw, Level, Marks }
import ./language { Both }
import ./style { Nouns }

// Each of these changes passes every other test of a scheme.
fn is_refused_after(change: fn(edit Scheme)) -> Bool {
  var scheme = federal()
  change(edit scheme)
  expect scheme.flaw() is none | some(:two_readings)
  scheme.flaw() is not none
}

test "a separator or a range can't be taken for part of a number" {
  // "sections 2.3" could be sections 2 and 3, or the one that was inserted as 2.3.
  expect is_refused_after(scheme => scheme.styles.en[0].last_separator = ".")

  // "subsections 1-3" could be subsections 1 to 3, or subsection 3 of section 1.
  expect is_refused_after(scheme => {
    scheme.levels[0].marks.en = Marks { after: "-" }
    scheme.levels[1].marks.en = Marks {}
    scheme.styles.en[0].range = "-"
  })
}

test "a reader isn't told the style, so two styles can't use one word differently" {
  expect is_refused_after(scheme => scheme.styles.en[1].range = " and ")
  expect is_refused_after(scheme => {
    scheme.styles.en[1].nouns["section"].own = "this part"
    scheme.styles.en[1].nouns["clause"].own = "this section"
  })
}

test "a capital at the start of a sentence can't turn one noun into another" {
  expect is_refused_after(scheme => scheme.styles.en[0].nouns["clause"].own = "This section")
  expect is_refused_after(scheme => {
    scheme.styles.fr[0].nouns["paragraph"].own = "A"
    scheme.styles.fr[0].nouns["subparagraph"].own = " a "
  })
}

test "marks that differ can still add up to the same number" {
  // "paragraph 2(a)" could be in section 2, or in subsection 2 of this section.
  expect is_refused_after(scheme => scheme.levels[1].marks.en = Marks { before: " " })

  // "subparagraph 1-2(i)" could be section 1- and subsection 2, or subsection 1 and paragraph -2.
  expect is_refused_after(scheme => {
    scheme.levels[0].marks.en = Marks { after: "-" }
    scheme.levels[1] = Level { name: "subsection", numerals: :arabic }
    scheme.levels[2].marks = Both { en: Marks { before: "-" }, fr: Marks { before: "-" } }
    scheme.levels[2].numerals = :arabic
    scheme.levels[2].is_optional = true
  })
}

test "a word can't be taken for a number in letters" {
  // "subparagraphs (0.1) a (i)" could be a range, or one subparagraph of paragraph a.
  expect is_refused_after(scheme => {
    scheme.levels[2].marks.en = Marks {}
    scheme.styles.en[0].range = " a "
  })

  // Two labels in letters have a space between them, so "c and d" could be a single number.
  expect is_refused_after(
    scheme => for level in 2..5 {
      scheme.levels[level] = Level { name: scheme.levels[level].name, numerals: :lower_letters }
    }
  )
}

test "a group can't be taken for a level, or for the other group" {
  // "Section 1" could be a Division, or a section at the start of a sentence.
  expect is_refused_after(scheme => scheme.styles.en[0].nouns["division"].one = "Section ")
  expect is_refused_after(scheme => scheme.styles.en[0].nouns["division"].many = "any of Parts ")
}

test "a Division's Part can't be taken for more of the list" {
  // "Division 1, 2" could be two Divisions, or one in Part 2.
  within = each(", ", " or ", " to ", ".", ", Part ")
  expect is_refused_after(scheme => scheme.styles.en[0].nouns["division"].within = within)
}

test "the usual ways to word a citation are accepted" {
  choice = each(0..9)
  expect not is_refused_after(scheme => match choice {
    0 => scheme.styles.en[0].last_separator = ", and "
    1 => scheme.styles.en[0].range = each("-", "–", " through ")
    2 => scheme.styles.en[0].nouns["section"] = Nouns { one: "s. ", many: "ss. ", own: "this s." }
    3 => scheme.styles.fr[0].separator = "\u{a0}; "
    4 => scheme.levels[0].marks.en = Marks { before: "§ " }
    5 => scheme.levels[0].numerals = each(Numerals.all)
    6 => scheme.groups[each(0, 1)].numerals = each(Numerals.all)
    7 => scheme.styles.en[0].nouns["division"].within = " in Part "
    else => scheme.levels[2].marks = Both { en: Marks {}, fr: Marks { after: "°" } }
  })
}
