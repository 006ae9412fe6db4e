# Reviews

## 2027-01-07, after marginal notes (bda70e3)

**No bug found.** All of this went through the built server, over HTTP.

- About 460,000 random insertions, moves, removals, texts and notes in 1,860 bills with Parts,
  before and after a freeze, with kills in between. A separate model, written for this review,
  agreed on every refusal, and on both texts, the flags and `cited_by` at every fifth edit.
- Bills of about 20,000 provisions (deep, all sections, mostly groups), and one filled to 10 MB with
  tiny pieces. No read, move, repeal or deletion took over a second.
- Strangers, a removed drafter, a drafter on the administrator's routes, a repeated
  `Idempotency-Key`, racing revisions, a note racing with its target's removal, and kills while six
  callers wrote. Nothing acknowledged was lost. A second server on the same data, and one whose
  journal was cut short, both refuse to start.
- Malformed bodies, odd characters, and four other schemes, with Roman and lettered groups.
- Frozen bills saved by three earlier releases (57961b8, 0ec61df, 444b60d). Their texts and flags
  were the same, and they took notes and Parts.

### For the owner to decide

NOTES.md or README.md names each of these, so none counts as a bug. Each was seen, and could hurt.

1. **Saving a note can clear a true flag.** 1(3) says "Despite subsection (1)" and "Malgré le
   paragraphe (2)", and is flagged. Give it the notes "Exception — subsections (1) and (2)" and
   "Exception — les paragraphes (1) et (2)". Now `flags` is empty and `mismatch` is null, though the
   two texts still cite different subsections. Likewise, an English text that cites (1) isn't
   flagged when there's no French text at all, if the French note cites (1). This is the open
   question in NOTES.md. I'd compare texts with texts, and notes with notes.
2. **A note can be overwritten without warning.** Two drafters save the same note, and both get 204.
   The first one's words are gone. The ticket asks for no revision.
3. **Any drafter's `DELETE` erases words for good,** even in a frozen bill, where it repeals a
   section and all that's inside it. It takes no revision, and nothing brings the words back.
4. **A frozen bill's meaning can change with its scheme.** The administrator saved the `and` style
   with " or " as its last separator. A frozen "subsections (1) and (2)" became "subsections (1) or
   (2)", while the French kept "et".

These were already settled as limits (f73ef5e), and are still as NOTES.md says:
- "Subsection (1) or (2)" beside "les paragraphes (1) et (2)" isn't flagged.
- In 3(1), two citations give "paragraph 1(1)(a) or subsection (2)", which means 3(2).
- A citation of section 1 and then the words ".1" read "section 1.1", and a scheme can use "․"
  (U+2024) as a separator.
- From the first release's data, a paragraph in force under "4 [Repealed]" can still be cited, and a
  scheme with "." for a list still gives a new bill "sections 2.3".
- With 10 MB of notes that cite numbers of 99 places at each level, the text and the list of
  provisions get 507.
