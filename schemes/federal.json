{
  "levels": [
    {"name": "section", "numerals": "arabic"},
    {"name": "subsection", "numerals": "arabic", "is_optional": true,
     "marks": {"en": {"before": "(", "after": ")"}, "fr": {"before": "(", "after": ")"}}},
    {"name": "paragraph", "numerals": "lower_letters",
     "marks": {"en": {"before": "(", "after": ")"}, "fr": {"after": ")"}}},
    {"name": "subparagraph", "numerals": "lower_roman",
     "marks": {"en": {"before": "(", "after": ")"}, "fr": {"before": "(", "after": ")"}}},
    {"name": "clause", "numerals": "upper_letters",
     "marks": {"en": {"before": "(", "after": ")"}, "fr": {"before": "(", "after": ")"}}},
    {"name": "subclause", "numerals": "upper_roman",
     "marks": {"en": {"before": "(", "after": ")"}, "fr": {"before": "(", "after": ")"}}}
  ]
}
