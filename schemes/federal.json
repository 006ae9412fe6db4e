{
  "groups": [
    {"name": "part", "numerals": "arabic", "label": {"en": "PART", "fr": "PARTIE"}},
    {"name": "division", "numerals": "arabic", "label": {"en": "DIVISION", "fr": "SECTION"}}
  ],
  "levels": [
    {"name": "section", "numerals": "arabic"},
    {"name": "subsection", "numerals": "arabic", "is_optional": true,
     "marks": {"en": {"before": "(", "after": ")"}, "fr": {"before": "(", "after": ")"}}},
    {"name": "paragraph", "numerals": "lower_letters",
     "marks": {"en": {"before": "(", "after": ")"}, "fr": {"after": ")"}}},
    {"name": "subparagraph", "numerals": "lower_roman",
     "marks": {"en": {"before": "(", "after": ")"}, "fr": {"before": "(", "after": ")"}}},
    {"name": "clause", "numerals": "upper_letters",
     "marks": {"en": {"before": "(", "after": ")"}, "fr": {"before": "(", "after": ")"}}},
    {"name": "subclause", "numerals": "upper_roman",
     "marks": {"en": {"before": "(", "after": ")"}, "fr": {"before": "(", "after": ")"}}}
  ],
  "styles": {
    "en": [
      {"name": "and", "separator": ", ", "last_separator": " and ", "range": " to ", "nouns": {
        "part": {"one": "Part ", "many": "Parts ", "own": "this Part"},
        "division": {"one": "Division ", "many": "Divisions ", "own": "this Division",
          "within": " of Part "},
        "section": {"one": "section ", "many": "sections ", "own": "this section"},
        "subsection": {"one": "subsection ", "many": "subsections ", "own": "this subsection"},
        "paragraph": {"one": "paragraph ", "many": "paragraphs ", "own": "this paragraph"},
        "subparagraph": {"one": "subparagraph ", "many": "subparagraphs ", "own": "this subparagraph"},
        "clause": {"one": "clause ", "many": "clauses ", "own": "this clause"},
        "subclause": {"one": "subclause ", "many": "subclauses ", "own": "this subclause"}
      }},
      {"name": "or", "separator": ", ", "last_separator": " or ", "range": " to ", "nouns": {
        "part": {"one": "Part ", "many": "Part ", "own": "this Part",
          "ranged": "any of Parts "},
        "division": {"one": "Division ", "many": "Division ", "own": "this Division",
          "ranged": "any of Divisions ", "within": " of Part "},
        "section": {"one": "section ", "many": "section ", "own": "this section",
          "ranged": "any of sections "},
        "subsection": {"one": "subsection ", "many": "subsection ", "own": "this subsection",
          "ranged": "any of subsections "},
        "paragraph": {"one": "paragraph ", "many": "paragraph ", "own": "this paragraph",
          "ranged": "any of paragraphs "},
        "subparagraph": {"one": "subparagraph ", "many": "subparagraph ", "own": "this subparagraph",
          "ranged": "any of subparagraphs "},
        "clause": {"one": "clause ", "many": "clause ", "own": "this clause",
          "ranged": "any of clauses "},
        "subclause": {"one": "subclause ", "many": "subclause ", "own": "this subclause",
          "ranged": "any of subclauses "}
      }}
    ],
    "fr": [
      {"name": "le", "separator": ", ", "last_separator": " et ", "range": " à ", "nouns": {
        "part": {"one": "la partie ", "many": "les parties ", "own": "la présente partie"},
        "division": {"one": "la section ", "many": "les sections ", "own": "la présente section",
          "within": " de la partie "},
        "section": {"one": "l’article ", "many": "les articles ", "own": "le présent article"},
        "subsection": {"one": "le paragraphe ", "many": "les paragraphes ", "own": "le présent paragraphe"},
        "paragraph": {"one": "l’alinéa ", "many": "les alinéas ", "own": "le présent alinéa"},
        "subparagraph": {"one": "le sous-alinéa ", "many": "les sous-alinéas ", "own": "le présent sous-alinéa"},
        "clause": {"one": "la division ", "many": "les divisions ", "own": "la présente division"},
        "subclause": {"one": "la subdivision ", "many": "les subdivisions ", "own": "la présente subdivision"}
      }},
      {"name": "au", "separator": ", ", "last_separator": " et ", "range": " à ", "nouns": {
        "part": {"one": "à la partie ", "many": "aux parties ", "own": "à la présente partie"},
        "division": {"one": "à la section ", "many": "aux sections ", "own": "à la présente section",
          "within": " de la partie "},
        "section": {"one": "à l’article ", "many": "aux articles ", "own": "au présent article"},
        "subsection": {"one": "au paragraphe ", "many": "aux paragraphes ", "own": "au présent paragraphe"},
        "paragraph": {"one": "à l’alinéa ", "many": "aux alinéas ", "own": "au présent alinéa"},
        "subparagraph": {"one": "au sous-alinéa ", "many": "aux sous-alinéas ", "own": "au présent sous-alinéa"},
        "clause": {"one": "à la division ", "many": "aux divisions ", "own": "à la présente division"},
        "subclause": {"one": "à la subdivision ", "many": "aux subdivisions ", "own": "à la présente subdivision"}
      }},
      {"name": "du", "separator": ", ", "last_separator": " et ", "range": " à ", "nouns": {
        "part": {"one": "de la partie ", "many": "des parties ", "own": "de la présente partie"},
        "division": {"one": "de la section ", "many": "des sections ", "own": "de la présente section",
          "within": " de la partie "},
        "section": {"one": "de l’article ", "many": "des articles ", "own": "du présent article"},
        "subsection": {"one": "du paragraphe ", "many": "des paragraphes ", "own": "du présent paragraphe"},
        "paragraph": {"one": "de l’alinéa ", "many": "des alinéas ", "own": "du présent alinéa"},
        "subparagraph": {"one": "du sous-alinéa ", "many": "des sous-alinéas ", "own": "du présent sous-alinéa"},
        "clause": {"one": "de la division ", "many": "des divisions ", "own": "de la présente division"},
        "subclause": {"one": "de la subdivision ", "many": "des subdivisions ", "own": "de la présente subdivision"}
      }},
      {"name": "le-ou", "separator": ", ", "last_separator": " ou ", "range": " à ", "nouns": {
        "part": {"one": "la partie ", "many": "les parties ", "own": "la présente partie",
          "ranged": "l’une des parties "},
        "division": {"one": "la section ", "many": "les sections ", "own": "la présente section",
          "ranged": "l’une des sections ", "within": " de la partie "},
        "section": {"one": "l’article ", "many": "les articles ", "own": "le présent article",
          "ranged": "l’un des articles "},
        "subsection": {"one": "le paragraphe ", "many": "les paragraphes ", "own": "le présent paragraphe",
          "ranged": "l’un des paragraphes "},
        "paragraph": {"one": "l’alinéa ", "many": "les alinéas ", "own": "le présent alinéa",
          "ranged": "l’un des alinéas "},
        "subparagraph": {"one": "le sous-alinéa ", "many": "les sous-alinéas ", "own": "le présent sous-alinéa",
          "ranged": "l’un des sous-alinéas "},
        "clause": {"one": "la division ", "many": "les divisions ", "own": "la présente division",
          "ranged": "l’une des divisions "},
        "subclause": {"one": "la subdivision ", "many": "les subdivisions ", "own": "la présente subdivision",
          "ranged": "l’une des subdivisions "}
      }},
      {"name": "au-ou", "separator": ", ", "last_separator": " ou ", "range": " à ", "nouns": {
        "part": {"one": "à la partie ", "many": "aux parties ", "own": "à la présente partie",
          "ranged": "à l’une des parties "},
        "division": {"one": "à la section ", "many": "aux sections ", "own": "à la présente section",
          "ranged": "à l’une des sections ", "within": " de la partie "},
        "section": {"one": "à l’article ", "many": "aux articles ", "own": "au présent article",
          "ranged": "à l’un des articles "},
        "subsection": {"one": "au paragraphe ", "many": "aux paragraphes ", "own": "au présent paragraphe",
          "ranged": "à l’un des paragraphes "},
        "paragraph": {"one": "à l’alinéa ", "many": "aux alinéas ", "own": "au présent alinéa",
          "ranged": "à l’un des alinéas "},
        "subparagraph": {"one": "au sous-alinéa ", "many": "aux sous-alinéas ", "own": "au présent sous-alinéa",
          "ranged": "à l’un des sous-alinéas "},
        "clause": {"one": "à la division ", "many": "aux divisions ", "own": "à la présente division",
          "ranged": "à l’une des divisions "},
        "subclause": {"one": "à la subdivision ", "many": "aux subdivisions ", "own": "à la présente subdivision",
          "ranged": "à l’une des subdivisions "}
      }},
      {"name": "du-ou", "separator": ", ", "last_separator": " ou ", "range": " à ", "nouns": {
        "part": {"one": "de la partie ", "many": "des parties ", "own": "de la présente partie",
          "ranged": "de l’une des parties "},
        "division": {"one": "de la section ", "many": "des sections ", "own": "de la présente section",
          "ranged": "de l’une des sections ", "within": " de la partie "},
        "section": {"one": "de l’article ", "many": "des articles ", "own": "du présent article",
          "ranged": "de l’un des articles "},
        "subsection": {"one": "du paragraphe ", "many": "des paragraphes ", "own": "du présent paragraphe",
          "ranged": "de l’un des paragraphes "},
        "paragraph": {"one": "de l’alinéa ", "many": "des alinéas ", "own": "du présent alinéa",
          "ranged": "de l’un des alinéas "},
        "subparagraph": {"one": "du sous-alinéa ", "many": "des sous-alinéas ", "own": "du présent sous-alinéa",
          "ranged": "de l’un des sous-alinéas "},
        "clause": {"one": "de la division ", "many": "des divisions ", "own": "de la présente division",
          "ranged": "de l’une des divisions "},
        "subclause": {"one": "de la subdivision ", "many": "des subdivisions ", "own": "de la présente subdivision",
          "ranged": "de l’une des subdivisions "}
      }}
    ]
  }
}
