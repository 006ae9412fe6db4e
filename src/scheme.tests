import ./samples { federal, federal_with_groups }
import ./style { Phrase }

fn flaw_after(change: fn(edit Scheme)) -> Flaw? {
  var scheme = federal()
  change(edit scheme)
  scheme.flaw()
}

test "a scheme's levels have to be told apart" {
  expect federal().flaw() is none
  expect flaw_after(scheme => scheme.levels[3].name = "section") == :repeated_level
  expect flaw_after(scheme => scheme.levels[0].is_optional = true) == :optional_top

  // In English, "clause (i)(A)" could then be in paragraph (i) or in subparagraph (i).
  expect flaw_after(scheme => scheme.levels[3].is_optional = true) == :ambiguous_level
}

test "a mark can't be mistaken for part of a number" {
  expect Mark.of(each("", "(", "§ ", "°")) is not none
  expect Mark.of(each(".", "1", "s")) is none
}

test "a style words every level, and leaves no doubt" {
  expect flaw_after(scheme => scheme.styles.fr[1].name = "le") == :repeated_style
  expect flaw_after(scheme => _ = scheme.styles.fr[2].nouns.swap_remove("clause")) == :wrong_nouns
  expect flaw_after(scheme => scheme.styles.en[0].range = " and ") == :ambiguous_style

  sections = federal().styles.en[0].nouns.get("section") else panic("there's a section level")
  expect flaw_after(scheme => scheme.styles.en[0].nouns["clause"] = sections) == :ambiguous_style
}

test "no mark or phrase can break a line, hide, or pass for part of a number" {
  (text, flaw) = each(
    ("\n", Flaw.unprintable),
    ("\t", :unprintable),
    ("\u{85}", :unprintable),
    ("\u{2028}", :unprintable),
    ("\u{202e}", :unprintable),
    ("\u{200b}", :unprintable),
    ("\u{ff11}", :digit_in_words),
  )

  (language, place) = (each(Language.all), each(0..12))
  expect flaw == flaw_after(scheme => {
    edit style = scheme.styles.get(language)[1]
    match place {
      0 => scheme.levels[4].marks.get(language).before = text
      1 => scheme.levels[4].marks.get(language).after = text
      2 => style.separator = text
      3 => style.last_separator = text
      4 => style.range = text
      5 => style.nouns["clause"].one = text
      6 => style.nouns["clause"].many = text
      7 => style.nouns["clause"].ranged = text
      8 => style.nouns["part"].one = text
      9 => style.nouns["division"].within = text
      10 => scheme.groups[1].label.get(language) = text
      else => style.nouns["clause"].own = text
    }
  })
}

test "a separator has to be seen between two numbers" {
  // Sections 2 and 3 would be "sections 213", "sections 2 3" and "sections 2and3".
  expect flaw_after(scheme => scheme.styles.en[0].last_separator = "1") == :digit_in_words
  expect flaw_after(scheme => scheme.styles.en[0].last_separator = each(" ", "\u{a0}"))
    == :blank_phrase
  expect flaw_after(scheme => scheme.styles.en[0].last_separator = each("and ", " and"))
    == :runs_together
}

test "a noun can touch its number, unless a label begins with a letter" {
  expect flaw_after(scheme => scheme.styles.en[0].nouns["section"].one = "s") is none
  expect flaw_after(scheme => scheme.styles.fr[0].nouns["paragraph"].one = "al") == :runs_together
}

fn flaw_with_ranged(language: Language, phrase: Phrase) -> Flaw? {
  flaw_after(scheme => scheme.styles.get(language)[0].nouns["paragraph"].ranged = phrase)
}

test flaw_with_ranged {
  :en, "all of paragraphs "    => none
  :en, "paragraphs "           => none
  :en, "sections "             => :ambiguous_style
  :en, "1 of paragraphs "      => :digit_in_words
  :en, " "                     => :blank_phrase
  :fr, "alinéas"               => :runs_together

  // Each of these could then be followed by paragraphs (i) to (v), or by subparagraphs.
  :en, "Subparagraphs "        => :two_readings
  :en, "any of subparagraphs " => :two_readings
}

test "a scheme in use can reword or gain a style, but can't lose one" {
  var reworded = federal(), fewer = federal()
  reworded.styles.en[0].range = " through "
  _ = fewer.styles.fr.pop()
  expect reworded.can_replace(federal()) and federal().can_replace(fewer)
  expect not fewer.can_replace(federal())
}

test "a scheme in use can reorder its styles, except for the default" {
  var scheme = federal()
  scheme.styles.fr.swap(1, 2)
  expect scheme.can_replace(federal())
  scheme.styles.get(each(Language.all)).swap(0, 1)
  expect not scheme.can_replace(federal())
}

test "a scheme's groups have to be told apart, from each other and from its levels" {
  expect federal_with_groups(each(0..=2)).flaw() is none
  expect flaw_after(scheme => scheme.groups[1].name = each("part", "clause")) == :repeated_level
  expect flaw_after(
    scheme => scheme.groups[1].label.fr = each("PARTIE", " SECTION", "SECTION\u{a0}")
  ) == :unclear_label
  expect flaw_after(scheme => scheme.styles.en[0].nouns["part"].many = "sections ")
    == :ambiguous_style
}

test "a style words every group, and says how a Division is followed by its Part" {
  expect flaw_after(scheme => _ = scheme.styles.fr[2].nouns.swap_remove("part")) == :wrong_nouns
  expect flaw_after(scheme => _ = scheme.groups.pop()) == :wrong_nouns
  expect flaw_after(scheme => scheme.styles.fr[2].nouns["division"].within = none) == :wrong_within
  expect flaw_after(scheme => scheme.styles.en[0].nouns[each("part", "clause")].within = " of ")
    == :wrong_within
}

test "a group's words can't touch a number in letters" {
  numerals = each(Numerals.arabic, :upper_roman)
  flaw = flaw_after(scheme => {
    scheme.groups[0].numerals = numerals
    scheme.styles.en[0].nouns["section"].one = "s"
    scheme.styles.fr[0].nouns["part"].one = "la partie"
  })

  expect flaw == if numerals is :arabic { none } else { some(Flaw.runs_together) }
  expect flaw_after(scheme => scheme.styles.en[0].nouns["division"].within = each("of ", " of"))
    == :runs_together
}

test "a scheme in use can gain groups if it has none, and from then on only their words change" {
  (earlier, later) = (each(0..=2), each(0..=2))
  expect federal_with_groups(later).can_replace(federal_with_groups(earlier))
    == (earlier == 0 or later == earlier)

  var renumbered = federal(), renamed = federal(), relabeled = federal(), reworded = federal()
  group = each(0, 1)
  renumbered.groups[group].numerals = :upper_roman
  renamed.groups[group].name = "title"
  relabeled.groups[1].label.fr = "DIVISION"
  reworded.styles.en[0].nouns["division"].within = " in Part "
  expect not renumbered.can_replace(federal()) and not renamed.can_replace(federal())
  expect relabeled.can_replace(federal()) and reworded.can_replace(federal())
}

test "a scheme without groups is shown as it was before there were any" {
  expect json.encode(federal_with_groups(0)).starts_with(
    `{"levels":[{"name":"section","numerals":"arabic","marks":{"en":{"before":"","after":""},`
      + `"fr":{"before":"","after":""}},"is_optional":false},`
  )
}
