{
  "levels": [
    {"name": "section", "numerals": "arabic"},
    {"name": "subsection", "numerals": "arabic", "is_optional": true,
     "marks": {"en": {"before": "(", "after": ")"}, "fr": {"before": "(", "after": ")"}}},
    {"name": "paragraph", "numerals": "lower_letters",
     "marks": {"en": {"before": "(", "after": ")"}, "fr": {"after": ")"}}},
    {"name": "subparagraph", "numerals": "lower_roman",
     "marks": {"en": {"before": "(", "after": ")"}, "fr": {"before": "(", "after": ")"}}},
    {"name": "clause", "numerals": "upper_letters",
     "marks": {"en": {"before": "(", "after": ")"}, "fr": {"before": "(", "after": ")"}}},
    {"name": "subclause", "numerals": "upper_roman",
     "marks": {"en": {"before": "(", "after": ")"}, "fr": {"before": "(", "after": ")"}}}
  ],
  "styles": {
    "en": [
      {"name": "and", "separator": ", ", "last_separator": " and ", "range": " to ", "nouns": {
        "section": {"one": "section ", "many": "sections ", "own": "this section"},
        "subsection": {"one": "subsection ", "many": "subsections ", "own": "this subsection"},
        "paragraph": {"one": "paragraph ", "many": "paragraphs ", "own": "this paragraph"},
        "subparagraph": {"one": "subparagraph ", "many": "subparagraphs ", "own": "this subparagraph"},
        "clause": {"one": "clause ", "many": "clauses ", "own": "this clause"},
        "subclause": {"one": "subclause ", "many": "subclauses ", "own": "this subclause"}
      }},
      {"name": "or", "separator": ", ", "last_separator": " or ", "range": " to ", "nouns": {
        "section": {"one": "section ", "many": "sections ", "own": "this section"},
        "subsection": {"one": "subsection ", "many": "subsections ", "own": "this subsection"},
        "paragraph": {"one": "paragraph ", "many": "paragraphs ", "own": "this paragraph"},
        "subparagraph": {"one": "subparagraph ", "many": "subparagraphs ", "own": "this subparagraph"},
        "clause": {"one": "clause ", "many": "clauses ", "own": "this clause"},
        "subclause": {"one": "subclause ", "many": "subclauses ", "own": "this subclause"}
      }}
    ],
    "fr": [
      {"name": "le", "separator": ", ", "last_separator": " et ", "range": " à ", "nouns": {
        "section": {"one": "l’article ", "many": "les articles ", "own": "le présent article"},
        "subsection": {"one": "le paragraphe ", "many": "les paragraphes ", "own": "le présent paragraphe"},
        "paragraph": {"one": "l’alinéa ", "many": "les alinéas ", "own": "le présent alinéa"},
        "subparagraph": {"one": "le sous-alinéa ", "many": "les sous-alinéas ", "own": "le présent sous-alinéa"},
        "clause": {"one": "la division ", "many": "les divisions ", "own": "la présente division"},
        "subclause": {"one": "la subdivision ", "many": "les subdivisions ", "own": "la présente subdivision"}
      }},
      {"name": "au", "separator": ", ", "last_separator": " et ", "range": " à ", "nouns": {
        "section": {"one": "à l’article ", "many": "aux articles ", "own": "au présent article"},
        "subsection": {"one": "au paragraphe ", "many": "aux paragraphes ", "own": "au présent paragraphe"},
        "paragraph": {"one": "à l’alinéa ", "many": "aux alinéas ", "own": "au présent alinéa"},
        "subparagraph": {"one": "au sous-alinéa ", "many": "aux sous-alinéas ", "own": "au présent sous-alinéa"},
        "clause": {"one": "à la division ", "many": "aux divisions ", "own": "à la présente division"},
        "subclause": {"one": "à la subdivision ", "many": "aux subdivisions ", "own": "à la présente subdivision"}
      }},
      {"name": "du", "separator": ", ", "last_separator": " et ", "range": " à ", "nouns": {
        "section": {"one": "de l’article ", "many": "des articles ", "own": "du présent article"},
        "subsection": {"one": "du paragraphe ", "many": "des paragraphes ", "own": "du présent paragraphe"},
        "paragraph": {"one": "de l’alinéa ", "many": "des alinéas ", "own": "du présent alinéa"},
        "subparagraph": {"one": "du sous-alinéa ", "many": "des sous-alinéas ", "own": "du présent sous-alinéa"},
        "clause": {"one": "de la division ", "many": "des divisions ", "own": "de la présente division"},
        "subclause": {"one": "de la subdivision ", "many": "des subdivisions ", "own": "de la présente subdivision"}
      }}
    ]
  }
}
