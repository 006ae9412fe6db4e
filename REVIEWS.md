# Reviews

## 2027-01-07, after marginal notes (bda70e3)

**No bug found.** All of this went through the built server, over HTTP.

- About 460,000 random insertions, moves, removals, texts and notes in 1,860 bills with Parts,
  before and after a freeze, with kills in between. A separate model, written for this review,
  agreed on every refusal, and on both texts, the flags and `cited_by` at every fifth edit.
- Bills of about 20,000 provisions (deep, all sections, mostly groups), and one filled to 10 MB with
  tiny pieces. No read, move, repeal or deletion took over a second.
- Strangers, a removed drafter, a drafter on the administrator's routes, a repeated
  `Idempotency-Key`, racing revisions, a note racing with its target's removal, and kills while six
  callers wrote. Nothing acknowledged was lost. A second server on the same data, and one whose
  journal was cut short, both refuse to start.
- Malformed bodies, odd characters, and four other schemes, with Roman and lettered groups.
- Frozen bills saved by three earlier releases (57961b8, 0ec61df, 444b60d). Their texts and flags
  were the same, and they took notes and Parts.

### For the owner to decide

NOTES.md or README.md names each of these, so none counts as a bug. Each was seen, and could hurt.

1. **Saving a note can clear a true flag.** 1(3) says "Despite subsection (1)" and "Malgré le
   paragraphe (2)", and is flagged. Give it the notes "Exception — subsections (1) and (2)" and
   "Exception — les paragraphes (1) et (2)". Now `flags` is empty and `mismatch` is null, though the
   two texts still cite different subsections. Likewise, an English text that cites (1) isn't
   flagged when there's no French text at all, if the French note cites (1). This is the open
   question in NOTES.md. I'd compare texts with texts, and notes with notes.
2. **A note can be overwritten without warning.** Two drafters save the same note, and both get 204.
   The first one's words are gone. The ticket asks for no revision.
3. **Any drafter's `DELETE` erases words for good,** even in a frozen bill, where it repeals a
   section and all that's inside it. It takes no revision, and nothing brings the words back.
4. **A frozen bill's meaning can change with its scheme.** The administrator saved the `and` style
   with " or " as its last separator. A frozen "subsections (1) and (2)" became "subsections (1) or
   (2)", while the French kept "et".

These were already settled as limits (f73ef5e), and are still as NOTES.md says:
- "Subsection (1) or (2)" beside "les paragraphes (1) et (2)" isn't flagged.
- In 3(1), two citations give "paragraph 1(1)(a) or subsection (2)", which means 3(2).
- A citation of section 1 and then the words ".1" read "section 1.1", and a scheme can use "․"
  (U+2024) as a separator.
- From the first release's data, a paragraph in force under "4 [Repealed]" can still be cited, and a
  scheme with "." for a list still gives a new bill "sections 2.3".
- With 10 MB of notes that cite numbers of 99 places at each level, the text and the list of
  provisions get 507.

## 2027-01-07, a second look at the same code (eef2874)

**No bug found.** This looked where the review above didn't, also through the built server.

- About 18,000 generated schemes whose marks and words resemble numbers or each other. Under the
  7,000 that were accepted, 10 million citations were worded in frozen bills. From one provision, no
  two sets of targets ever read alike, in any style.
- Seven schemes written by hand, most after other legislatures', were all accepted. None of 45,000
  generated ones of ten levels took 0.1 s to check.
- 2,800 insertions in frozen bills, in five patterns, against exact fractions. Each got the shortest
  and lowest number that fits, and only the quota of 100 places refused any.
- Accounts: accented and look-alike names, 235 drafters, removing the administrator, a drafter's name
  in `ADMIN_NAME`, and ended sessions after a kill. One `Idempotency-Key` from two people.
- Paging through 452 bills while some were deleted, `DELETE` with a path that's cut short or has
  "..", repeated or conflicting JSON fields, French spaces and hyphens, and README.md's examples.
- A frozen bill of 19,700 sections in Parts, with 24 callers reading and inserting at once. A text
  that cites 1,800 provisions, or a very long one 1,000 times.
- Memory that fills up, and a journal that can't grow. Writes got 507, and nothing acknowledged was
  lost. Data behind a link. A data folder swapped for its copy while in use: one more write was
  acknowledged, and isn't in the copy, and those after it got 503.
- Drafts at the 10 MB quota, saved by three earlier releases (7c68d6c, 5687249, 444b60d). They read
  the same, kept their quota, and could be moved into a Part and deleted. Each of those releases
  then refused to start on the newer data, and left it unharmed.

### For the owner to decide

These are in addition to the four above, which are still open. NOTES.md or README.md allows each.

5. **Any drafter can delete a whole draft for good.** A drafter who had never touched the bill sent
   `DELETE /bills/:bill`, and got 204. No route brings it back. A freeze is for the administrator
   alone, but this can't be undone either.
6. **Moving a section back doesn't undo its move.** Section 2 has (1), (1)(a) and (2). Move it under
   section 1, and then back after it. It now has (a), (a)(i) and (b), and "subsection 2(1)" elsewhere
   reads "paragraph 2(a)". Neither reply says that levels changed. Moving (a) in place with
   `"level": "subsection"` gets 409 `wrong_level`, because of its sibling.
7. **A typing mistake in a group's label can't be corrected.** A scheme in use gained Parts with the
   French label "PARITE". Saving it again with "PARTIE" got 409, though no bill had a Part or was
   frozen. It was only accepted once the scheme's one bill had been deleted.

Two more stated limits were seen, and are as NOTES.md says:
- A section in force whose words are "[Repealed]" has the same line as a repealed one.
- Under an office's early copy of the federal scheme, sections 1, 2 and 3 in the style `or` read
  "sections 1 to 3", with no "any of", until the administrator loads the scheme again.
