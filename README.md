# Bilingual Numbering Schemes

An HTTP service where a drafting office keeps a bill's numbering and cross-references aligned in
English and French. The administrator defines levels and citation styles. Drafters insert and move
provisions, group them into Parts, and cite them by permanent id. The service numbers them, words
each citation in both languages, and flags a provision whose two versions cite different targets.

## Running it

    stet build
    ADMIN_NAME=admin ADMIN_PASSWORD='a long password' tmp/main

It listens on `HOST` and `PORT` (127.0.0.1:8080), and keeps its data in the folder `DATA` (data/).
The two `ADMIN_` settings create the administrator, and are only needed the first time.

In another shell, load the federal scheme that comes with the project, and draft a bill:

    api() { curl -s -X "$1" "127.0.0.1:8080$2" -H "Authorization: Bearer $token" ${3:+--json "$3"}; }
    field() { python3 -c "import json, sys; print(json.load(sys.stdin)['$1'])"; }

    token=$(curl -s 127.0.0.1:8080/login --json '{"name":"admin","password":"a long password"}' | field token)
    api PUT /schemes/federal @schemes/federal.json > /dev/null
    bill=/bills/$(api POST /bills '{"scheme":"federal","title":{"en":"Bees Act","fr":"Loi sur les abeilles"}}' | field id)
    for name in a b c d; do declare $name=$(api POST $bill/provisions '{}' | field id); done

    cited='"targets":["'$a'","'$b'","'$c'"]'
    api PUT $bill/provisions/$d/text/en '{"text":[{"words":"Subject to "},{"cite":{'$cited'}}]}'
    api PUT $bill/provisions/$d/text/fr '{"text":[{"words":"Sous réserve "},{"cite":{'$cited',"style":"du"}}]}'
    api GET $bill/text/en    # ends with "4 Subject to sections 1 to 3"

    api POST $bill/freeze
    api POST $bill/provisions '{"at":{"after":"'$a'"}}'    # its label is 1.1
    api GET $bill/text/fr    # ends with "4 Sous réserve des articles 1, 2 et 3"

## A bill with Parts

A Part or a Division is a provision that's inserted with its `level`, and its text is its heading.
Sections go `under` it. Going on in the same shell:

    bill=/bills/$(api POST /bills '{"scheme":"federal","title":{"en":"Bees Act","fr":"Loi sur les abeilles"}}' | field id)
    add() { api POST $bill/provisions "$1" | field id; }

    opening=$(add '{}')
    hives=$(add '{"level":"part"}')
    honey=$(add '{"level":"part"}')
    siting=$(add '{"level":"division","at":{"under":"'$hives'"}}')
    add '{"at":{"under":"'$siting'"}}' > /dev/null
    sale=$(add '{"at":{"under":"'$honey'"}}')

    api PUT $bill/provisions/$hives/text/en '{"text":[{"words":"Hives"}]}'
    api PUT $bill/provisions/$sale/text/en '{"text":[{"words":"See "},{"cite":{"targets":["'$siting'"]}}]}'
    api GET $bill/text/en

That prints:

    Bees Act

    1

    PART 1 Hives

    DIVISION 1
    2

    PART 2
    3 See Division 1 of Part 1

Put the second Part first, and its section becomes "2 See Division 1 of Part 2":

    api POST $bill/provisions/$honey/move '{"at":{"before":"'$hives'"}}'

A bill holds its own sections first and then its Parts, and a Part holds its own sections first and
then its Divisions. Any of those may be absent, and a Division holds only sections. So once a bill
has a Part, a section can't go at the `"end"`: put it `under` the last Part, or `before` the first.
To put existing sections in a new Part, move each one `under` it.

## Marginal notes

A note is written as a text is, and printed in brackets above its provision. Going on again:

    api PUT $bill/provisions/$opening/note/en '{"note":[{"words":"Short title"}]}'
    api PUT $bill/provisions/$sale/note/en '{"note":[{"words":"Exception — "},{"cite":{"targets":["'$opening'"]}}]}'
    api GET $bill/text/en

That begins:

    Bees Act

    [Short title]
    1

    PART 1
    [Exception — section 1]
    2 See Division 1 of Part 2

Any provision but a group can have a note. Save `{"note":[]}` to take one away. A note moves with
its provision, and can be changed in a frozen bill.

## Restoring levels after a move

A move changes levels where it has to, and doesn't remember the earlier ones. So a section that's
moved under another and back has paragraphs where it had subsections. To restore them, move one of
those within the same parent, and name the `level`, which its siblings then take too. Put the first
`before` the second, so that their order stays, or put an only one `under` its parent. Going on:

    first=$(add '{"at":{"under":"'$sale'"}}')
    second=$(add '{"at":{"under":"'$sale'"}}')    # these are 2(1) and 2(2)
    api POST $bill/provisions/$sale/move '{"at":{"under":"'$opening'"}}'
    api POST $bill/provisions/$sale/move '{"at":{"under":"'$honey'"}}'    # now 2(a) and 2(b)
    api POST $bill/provisions/$first/move '{"at":{"before":"'$second'"},"level":"subsection"}'

What's inside each keeps its level if that still fits, and otherwise takes the one below its
parent's. So in a scheme with several optional levels, work from the top down. If there's no level
left for something inside any of them, the move gets 409 `wrong_level`, and nothing changes.

## Routes

Every route but `POST /login` and `GET /healthz` needs a bearer token. Those marked * are for the
administrator. An error is `{"error": code, "message": …}`. A write that's sent again with the same
`Idempotency-Key` header is only done once.

| Route | Body | What it does |
|-|-|-|
| `POST /login` | `name`, `password` | Returns a `token` |
| `POST /logout` | | Ends the session |
| `PUT /me/password` | `password`, `new_password` | Returns a new `token` |
| `POST /drafters` * | `name`, `password` | Adds a drafter |
| `GET /drafters` *, `DELETE /drafters/:id` * | | Lists or removes drafters |
| `PUT /schemes/:name` * | A scheme | Defines or replaces it |
| `GET /schemes`, `GET /schemes/:name` | | Lists the names, or shows a scheme |
| `POST /bills` | `scheme`, `title: {en, fr}` | Starts a bill |
| `GET /bills?from=&limit=`, `GET /bills/:bill` | | Lists bills, with the `next` page's `from`, or shows one |
| `PUT /bills/:bill/title` | `en`, `fr` | Renames it |
| `POST /bills/:bill/freeze` * | | Freezes its numbering, for good |
| `DELETE /bills/:bill` * | | Deletes a bill that isn't frozen, for good |
| `GET /bills/:bill/text/:language` | | Renders it as plain text, in `en` or `fr` |
| `GET /bills/:bill/flags` | | Lists the provisions whose two texts, or two notes, cite different targets |
| `POST /bills/:bill/provisions` | A placement | Inserts a provision, and returns its `id` and `label` |
| `GET /bills/:bill/provisions`, and `…/:id` | | Shows `number`, `text`, `revision`, `rendered`, `note`, `note_revision`, `rendered_note`, `mismatch`, `cited_by` and more |
| `PUT /bills/:bill/provisions/:id/text/:language` | `text`, and maybe `revision` | Replaces one language's text |
| `PUT /bills/:bill/provisions/:id/note/:language` | `note`, and maybe `revision` | Replaces one language's marginal note |
| `POST /bills/:bill/provisions/:id/move` | A placement | Moves it, with all that's inside it |
| `DELETE /bills/:bill/provisions/:id` | | Removes it and all that's inside it, or repeals them in a frozen bill |

**A scheme** has `levels`, `styles` and maybe `groups`, as in schemes/federal.json.
- A level has a `name`, its `numerals` (`arabic`, `lower_letters`, `upper_letters`, `lower_roman` or
  `upper_roman`), and the `marks` around a number in each language. A bill may skip a level that
  `is_optional`.
- There can be one or two groups, with the outer one first. Each has a `name`, its `numerals`, and
  the word for its `label` in each language, such as "PART".
- Each language has its own styles, and the first is its default. A style has the `nouns` for each
  level (`one`, `many`, and `own` as in "this section"), and the words for lists and ranges. These
  are printed as they are, with their spaces. A level's nouns may also have `ranged`, which takes
  the place of `many` when the numbers after it include a range.
- A style has `nouns` for each group too. The inner group's also have `within`, which is the " of
  Part " in "Division 2 of Part 1".
- The federal scheme's English styles are `and` and `or`, which give "sections 1 to 3" and "any of
  sections 1 to 3". Its French styles are `le`, `au` and `du`, which give "le paragraphe", "au
  paragraphe" and "du paragraphe". For alternatives there are `le-ou`, `au-ou` and `du-ou`, as in
  "à l’un des articles 1 à 3".
- A scheme is refused with 400 if a citation under it could be misread.

**Once a bill uses a scheme,** only these things about it can change, and any other change gets 409:
- A style can be added or reworded, which includes adding `ranged` or taking it away. Every bill
  follows, frozen or not. No style can be removed, and each language's default has to stay first.
- A scheme that has no groups can gain one or two. From then on their names and numerals are fixed,
  even if no bill has a group yet, and it can't gain a second later.
- The words of the groups' labels can change until a frozen bill under the scheme has a group, even
  a repealed one. Drafts follow the new words. Any such group fixes all the words in both languages,
  so a frozen Part fixes a Division's word too, even if no bill has a Division.

**A placement** has `at`, which is `"end"` (the default), `{"before": id}`, `{"after": id}` or
`{"under": id}` for the last place inside that provision. It may also name a `level`, and has to
for a new group. A Division's `label` is like "DIVISION 2", and its `number` like "PART 1 DIVISION
2". A section's `parent` is its group, which its `number` never shows.

**A text** is a list of `{"words": "…"}` and `{"cite": {"targets": [id, …]}}`. A citation may name a
`style`, and have `"is_capitalized": true` to begin a sentence. One that has a group can only have
others of that level, or it gets 409 `mixed_targets`. To cite both, use two citations.

**A note** is refused for whatever would refuse a text. A group has a heading instead, so a note on
one gets 409 `wrong_level`.

**A mismatch** is null unless the provision is flagged. Its `only_en` lists, once each, the targets
that the English text cites and the French text doesn't, and those that the English note cites and
the French note doesn't. `only_fr` is the reverse, so a target can be in both.

**A revision** is `{"en": 0, "fr": 0}` at first, and counts the texts saved in each language. Send a
text with the number that you read, as in `"revision": 0`. If someone has saved that language since,
you get 409 `stale` and nothing changes. Without a `revision`, the text replaces whatever is there.
Notes are counted apart, in `note_revision`, and the `revision` that's sent with a note is compared
with that in the same way.

NOTES.md has the finer rules, and the quotas.

## Two limits

- Removing or repealing a provision erases its words for good, with those of all that's inside it.
  Any drafter can do either, and the service keeps no earlier copy.
- Rewording a style rewords frozen bills too, and can change their meaning. If the style `and` is
  saved with " or ", a frozen "subsections (1) and (2)" becomes "subsections (1) or (2)".

## What's proved, and what isn't

The proofs take the store library's word for how it keeps rows. They say what a request that
succeeds can't break, and what it shows of the saved bill. It's only tested that a valid request
succeeds, and that an edit does what was asked: that it saves the text in the right language, puts
a provision at the right spot, removes it, or freezes the bill.

**Proved of every route that writes** (src/state.stet, src/structure.stet and src/siblings.stet):
- No route unfreezes or deletes a frozen bill, or changes the number, level, parent or group of one
  of its provisions, even a repealed one.
- A bill keeps its scheme, and that keeps its levels, and any groups' names and numerals. Once a
  frozen bill has a group, its scheme keeps the words of the groups' labels too. Each citation stays
  in the style that it had, though the administrator can reword that style.
- A bill's sections are numbered in one list, and so are its Parts, each Part's Divisions, and the
  provisions under any other parent. The numbers in each list always rise. One that's inserted among
  frozen ones sorts strictly between its neighbors, and no other in its list has it. That this order
  is the decimals' arithmetic order is only tested.
- Short of a repeal, no route replaces a text without raising its language's `revision` by one, or a
  note without raising its `note_revision`. A repeal leaves both as they are, and no route lowers
  one. It's only tested that a repeal erases the text, and that only saving a text raises
  `revision`, and only saving a note `note_revision`.
- Each provision is just once in its own list, at a level that its scheme allows there. Which group
  a section is in is checked on every change instead.
- No provision in force is inside a repealed one, or a repealed group.

The last two are true of a new server, and no route makes them false. They aren't proved of data
that an earlier release saved, where a repealed provision may hold one in force (NOTES.md).

**Proved of the function that saves a text** (src/drafting.stet): given a revision, it only succeeds
if that's the language's present one, and the new text then has the next. It's only tested that the
route passes it the request's revision, and that the refusal is 409 `stale`, after any other.

**Proved of the function that saves a note** (src/drafting.stet): given a revision, it only succeeds
if that's the language's present `note_revision`. If it succeeds, that language's note is the one
given, and has the next revision. No number, text, other note or other revision changes. It's only
tested that the route calls just that function, with the request's note and revision, and that the
refusal is 409 `stale`, after any other.

**Proved of the routes that show provisions, flags and a bill's text** (src/views.stet,
src/rendering.stet and src/wording.stet). That no provision or flag is left out rests on the rule
above that each provision is in its list just once.
- The list of provisions has each one once, and the text has a line for each, except a repealed one
  that's inside another in the same section. It's only tested that they're in reading order, and
  that each section is printed under its own group's heading.
- Section numbers rise from the text's first line to its last, whatever groups hold them.
- A note is in brackets just above its provision's line. One that renders as "" adds nothing.
- A provision's `text`, `revision`, `note` and `note_revision` are the saved ones, from the same
  moment.
- `flags` has every provision whose two texts, or whose two notes, cite different targets, and no
  other. A `mismatch`, there or on a provision, names exactly the targets that differ, and neither
  of its lists repeats one.
- A rendered text or note is the drafter's words, with each citation in its place. A citation is
  worded as single provisions and ranges that cover exactly its targets: each range runs from its
  first provision's number to its last one's, and every one between them in their list is cited.
- A number in a citation follows its level's noun. It leaves out only parents that it shares with
  the citing provision, or with the number before it in that citation. "This section" and the like
  are only used inside that provision. A style's `ranged` noun is used just where the numbers after
  it include a range.
- "This Part" and "this Division" are only used inside that group. Each Part's Divisions have their
  own noun, and are followed by their Part, as in "Division 2 of Part 1". The Part is left out in
  just two cases: after "this Division", and when every target is in the citing provision's Part.

These proofs end at the value that the handler returns. They share some small helpers with the code,
which are only tested: writing a number in its numerals and marks, finding a group's numerals and
its label's word, finding a style by its name, adding a capital, indenting a line, and laying a
label and its words out on one, with a blank one above a group. So are the JSON of a reply, a
group's or a flag's `number`, and a provision's `parent`, `level`, `is_repealed` and `cited_by`.
It's also only tested that a citation names its targets once each and in order, and that it uses a
range or a shorter number wherever it could.

**Checked on every change,** which isn't saved if it breaks one of these:
- Each of the rules above about frozen bills, schemes, revisions, listing and repeals, on the rows
  that changed.
- Only the administrator changes a scheme, or freezes or deletes a bill.
- A scheme that's saved has no flaw. One of those checks searches every wording that the scheme can
  give for one with two readings (src/ambiguity.stet). That the search is right is only tested.
- A section's group is one of its bill's, and the sections are in the order of their groups.
- A citation of a group, in a text or a note, has no target of another level.
- A provision that a text or a note cites is in the same bill, and isn't repealed.
- A repealed provision never changes. It has no note, and nor has a group.

**Only tested:**
- Generated edits are made to a bill and to a plain list, which also says which edits have to be
  refused, and why. The two are compared after each edit, with groups and without. That covers where
  a group can go, that a move never makes one or changes its level, and when siblings take a level.
- That a move can be undone, by moving back and naming the levels again. That's tried on generated
  federal bills without groups.
- That a label's word can be changed until a frozen bill has a group, and that drafts follow it.
- That a bill without groups reads as it did before there were any, and likewise one without notes.
- That a note stays with its provision through other edits, and counts toward the bill's 10 MB.
- That a person can read a citation. A reader who isn't told the style tries every way to read it,
  and has to find one meaning, the right one. That's done after the generated edits, in each federal
  style, and under generated schemes of four levels and two groups. It doesn't cover the drafter's
  own words around a citation, one citation that's read as going on from another, or signs that
  merely look alike.
- That in the federal scheme, alternatives never read the same as a citation of them all. Generated
  citations at every level are worded in every style, and have to say "or", "any of" or their French
  just in the styles for alternatives.
- That no correction to a text or a note that's sent with a revision is lost, among moves and
  restarts or when several race.
- Who may call each route, drafters acting at once, crashes and disk failures, the largest schemes,
  and a bill with as many provisions and as much text as the quotas allow. One that's also full of
  very long numbers can be too large to show (NOTES.md). The largest bill with Parts takes minutes
  to build, so it's in slow/, which `stet test --scripts` doesn't run.
