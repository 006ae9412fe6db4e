# Notes

## Rules that must always hold
1. A frozen number never changes, and is never given to another provision. That includes the word in
   a group's label.
2. An inserted number sorts strictly between its neighbors.
3. A rendered range covers exactly the provisions cited.
4. A provision is flagged exactly when its two texts, or its two notes, cite different targets.
5. A citation, however it's shortened, leads its reader to the provisions that the drafter meant,
   and those are still in the bill.
6. Only the office's people see or change a bill, and only its administrator changes a scheme, or
   freezes or deletes a bill.
7. No provision in force is inside a repealed one.
8. Each provision is listed just once, under its own parent, at a level that fits there.
9. In the federal scheme, a citation of two or more provisions as alternatives never reads the same
   as a citation of them all together.
10. A text or a note that's sent with a revision never replaces one that its writer hadn't seen,
    even when two are sent at once.
11. A bill's section numbers rise from its first line to its last, whatever groups hold them, so no
    two sections ever share one.
12. Saving a marginal note never changes a number, a text or a text's revision.

## Other rules
These are the ones that neither SPEC.md nor README.md gives.

Numbers
- A draft is numbered 1, 2, 3 under each parent, except that sections are numbered straight through
  the bill. Letters go on from (z) to (aa), (ab).
- In a frozen bill, an insertion at the end takes the next whole number. Elsewhere it takes the
  shortest and lowest decimal that fits: 5.1 after 5, 5.91 after 5.9, 5.01 between 5 and 5.1, and
  5.11 between 5.1 and 5.2. Before the first provision it's 0.1, whatever the numerals.
- A new section's neighbors are the sections before and after it in the whole bill, even repealed
  ones. A new Part's are Parts, and a new Division's are the Divisions of its Part.
- An in-between number is frozen as soon as it's given, so an insertion that was a mistake leaves a
  repealed number behind.
- Where two labels would run together, as "5" and "0.1)" would, a no-break space separates them.

Structure
- A placement that would put a section after a group under the same parent, or a provision at a
  level that doesn't fit there, gets 409 `wrong_level`. So does a move that would make a group, or
  change a group's level.
- A new group is empty. It doesn't take in the sections around it, so in a frozen bill, a section
  that's in no Part stays in none.
- Nothing moves in a frozen bill. The drafter repeals the provision and inserts a new one.
- Apart from groups, siblings share a level. Without a `level`, a provision takes its siblings'. If
  it has none, one that's moved keeps its own where that fits, and any other takes the one below its
  parent's. One that's new, or comes from another parent, can't change its siblings' level.
- A provision can't be removed or repealed while a text or a note outside it cites it, or anything
  inside it. `cited_by` counts both kinds.
- A repealed provision is rendered as "[Repealed]" or "[Abrogé]", without the provisions inside it,
  and its `rendered_note` is "". Nothing can be inserted anywhere inside it. The Divisions and
  sections of a repealed group do keep their lines, so that no number goes missing.
- A group's line has exactly one blank line above it, even just after the title. Groups aren't
  indented, and add no indent to what they hold.
- A provision's words and a bill's title have no line breaks, tabs or other control characters, and
  none of Unicode's marks that change the direction of text.
- A drafter's words are printed as they are, and aren't searched for imitations. A citation of
  section 2 and then ".1" reads "section 2.1", and words can say "[Repealed]".

Citations
- Targets are listed in reading order, once each. Each run of one level has its own noun.
- Three or more siblings in a row become a range. An uncited sibling between them breaks it, even a
  repealed one. For this, all of a bill's sections are siblings, whatever groups hold them.
- A number leaves out the parents that it shares with the citing provision, or in a list, with the
  number before it. After a new noun, it leaves out only those that it shares with both.
- Each citation is shortened alone, so a short number after its first noun is read from the citing
  provision. In 7(1), two citations can give "l’alinéa 5(1)a) ou le paragraphe (2)", which is 7(2).
- The citing provision, or one that it's inside, is "this section" or the like, unless it shares its
  noun with other targets.
- Each Part's Divisions have their own noun, and are followed by their Part. The Part is left out
  after "this Division", and when every target is in the citing provision's Part. A group's heading
  counts as in that group.
- A flag compares sets of provisions, whatever their order, grouping or style. So "section 1 or 2"
  beside "les articles 1 et 2" isn't flagged. A text or a note that isn't written yet cites nothing.
  A flag doesn't stop a freeze.

Marginal notes
- A note on a group gets `wrong_level` even if it's `[]` or stale, or the bill is full. Any other
  fault, such as that the group is repealed, comes first.
- A note that renders as "" has no line, but one of only spaces does.

Schemes
- Only the federal scheme is held to rule 9. Another isn't refused because two of its styles word a
  range alike.
- A scheme is refused if its first level is optional, or if it has an optional level with the marks
  of one above it, one noun for two levels, or a range worded as a list.
- It's refused with `two_readings` if any citation in any bill could be read in two ways by someone
  who doesn't know which style it's in. So "." can't be a separator, and one style's word for a
  range can't be another's for a list.
- No mark or phrase has a digit, a line break or an invisible character. No mark has an ASCII letter
  or a full stop, and no phrase is blank.
- A word for a list or a range can't begin or end with an ASCII letter, so it's " to " and not "to".
  A noun can end with one, as in "s5", unless some level's label begins with a letter.
- A group's name, nouns and label word are checked as a level's name and phrases are. Two groups
  can't have the same word, and it has no space around it. A group's noun can only end with a letter
  if its numerals are arabic.
- The search for two readings doesn't count on a reader's knowing that groups are cited apart from
  other levels. So "Division 1, Part 2" can't mean a Division of Part 2.
- A scheme isn't searched for look-alike signs, such as "․" (U+2024) for a full stop.

Revisions
- Only a text or a note takes a revision. Removing or repealing a provision erases a correction that
  its remover hadn't seen, and a later title or scheme replaces an earlier one without warning.
- Saving the same words again raises the revision too. A move or a repeal doesn't change it.
- A text or a note only gets `stale` if there's no other reason to refuse it, such as `bill_full`.
- `"revision": null` gets 400. To save over whatever is there, leave the field out.

People
- A drafter who forgets their password is removed and added again. Bills don't belong to a drafter,
  so nothing is lost.

Earlier data
- What was saved before a rule was enforced stays as it is, and stays usable.
- A text or a note that was saved before its revisions were counted is at 0.
- An office's copy of the federal scheme only changes when its administrator loads it again. An
  early copy may have no Parts, and in one without `ranged`, a range reads the same in `or` as in
  `and`.
- A frozen bill may have a provision in force inside a repealed one. Nothing can go under it, and a
  drafter can repeal it. It can still be cited, by a number whose parents aren't all printed.
- A saved scheme may have a flaw that's now refused, and a new bill can still use it: with "." for a
  list, sections 2 and 3 are "sections 2.3". If the flaw is in the levels of one in use, it can't be
  reworded.

Quotas
- A bill can have 20,000 provisions, counting repealed ones, with 5,000 under one parent, and 10 MB
  of texts and notes as JSON. A number can have 100 decimal places. Past any of these, the edit gets
  409 `bill_full`. Groups count as provisions, and a parent's sections and groups count together.
- A bill within those quotas can be too large to show. With 10 MB of citations, whose numbers have
  99 places at each of six levels, its text and its list of provisions get 507 until some are
  removed. With 50 places they're shown.
- A scheme can have 10 levels, and 100 styles in each language. A title can have 2,000 bytes, and
  a request's body 64 KiB.
