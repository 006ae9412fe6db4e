# Bilingual Numbering Schemes

This is an HTTP service for a drafting office that writes every bill in English and in French. It
keeps a bill's numbers and cross-references right in both languages while the bill is edited.

The office's administrator defines a *scheme*, which gives the levels that a bill can have, such as
section and paragraph, and the wording of citations. Drafters then insert and move *provisions*,
group them into Parts, and cite them by a permanent id. Everyone in the office can edit every bill.
The service numbers the provisions, words each citation in both languages, and flags a provision
whose two versions cite different targets. Once the administrator *freezes* a bill, its numbers
never change, and a new provision gets an in-between number such as 5.1.

## Running it

Build the server and start it:

    stet build
    ADMIN_NAME=admin ADMIN_PASSWORD='a long password' tmp/main

It listens on `HOST` and `PORT` (127.0.0.1:8080), and keeps its data in the folder `DATA` (data/).
The two `ADMIN_` settings create the administrator, and are only needed the first time.

In another shell, load the federal scheme that comes with the project, and draft a bill. These
examples need bash, curl and python3, and are run from the project's top:

    api() { curl -s -X "$1" "127.0.0.1:8080$2" -H "Authorization: Bearer $token" ${3:+--json "$3"}; }
    field() { python3 -c "import json, sys; print(json.load(sys.stdin)['$1'])"; }

    token=$(curl -s 127.0.0.1:8080/login --json '{"name":"admin","password":"a long password"}' | field token)
    api PUT /schemes/federal @schemes/federal.json > /dev/null
    bill=/bills/$(api POST /bills '{"scheme":"federal","title":{"en":"Bees Act","fr":"Loi sur les abeilles"}}' | field id)
    for name in a b c d; do declare $name=$(api POST $bill/provisions '{}' | field id); done

    cited='"targets":["'$a'","'$b'","'$c'"]'
    api PUT $bill/provisions/$d/text/en '{"text":[{"words":"Subject to "},{"cite":{'$cited'}}]}'
    api PUT $bill/provisions/$d/text/fr '{"text":[{"words":"Sous réserve "},{"cite":{'$cited',"style":"du"}}]}'
    api GET $bill/text/en    # ends with "4 Subject to sections 1 to 3"

    api POST $bill/freeze
    api POST $bill/provisions '{"at":{"after":"'$a'"}}'    # its label is 1.1
    api GET $bill/text/fr    # ends with "4 Sous réserve des articles 1, 2 et 3"

## A bill with Parts

A Part or a Division is a provision that's inserted with its `level`, and its text is its heading.
These are called *groups*, and sections go `under` them. Go on in the same shell:

    bill=/bills/$(api POST /bills '{"scheme":"federal","title":{"en":"Bees Act","fr":"Loi sur les abeilles"}}' | field id)
    add() { api POST $bill/provisions "$1" | field id; }

    opening=$(add '{}')
    hives=$(add '{"level":"part"}')
    honey=$(add '{"level":"part"}')
    siting=$(add '{"level":"division","at":{"under":"'$hives'"}}')
    add '{"at":{"under":"'$siting'"}}' > /dev/null
    sale=$(add '{"at":{"under":"'$honey'"}}')

    api PUT $bill/provisions/$hives/text/en '{"text":[{"words":"Hives"}]}'
    api PUT $bill/provisions/$sale/text/en '{"text":[{"words":"See "},{"cite":{"targets":["'$siting'"]}}]}'
    api GET $bill/text/en

That prints:

    Bees Act

    1

    PART 1 Hives

    DIVISION 1
    2

    PART 2
    3 See Division 1 of Part 1

Put the second Part first, and its section becomes "2 See Division 1 of Part 2":

    api POST $bill/provisions/$honey/move '{"at":{"before":"'$hives'"}}'

A bill holds its own sections first and then its Parts, and a Part holds its own sections first and
then its Divisions. Any of those may be absent, and a Division holds only sections. So once a bill
has a Part, a section can't go at the `"end"`: put it `under` the last Part, or `before` the first.
To put existing sections in a new Part, move each one `under` it.

## Marginal notes

A note is written as a text is, and printed in brackets above its provision. Add two:

    api PUT $bill/provisions/$opening/note/en '{"note":[{"words":"Short title"}]}'
    api PUT $bill/provisions/$sale/note/en '{"note":[{"words":"Exception — "},{"cite":{"targets":["'$opening'"]}}]}'
    api GET $bill/text/en

That begins:

    Bees Act

    [Short title]
    1

    PART 1
    [Exception — section 1]
    2 See Division 1 of Part 2

Any provision but a group can have a note. Save `{"note":[]}` to take one away. A note moves with
its provision, and can be changed in a frozen bill.

## Restoring levels after a move

A move changes levels where it has to, and doesn't remember the earlier ones. So a section that's
moved under another and back has paragraphs where it had subsections. To restore them, move one of
those within the same parent, and name the `level`, which its siblings then take too. Put the first
`before` the second, so that their order stays, or put an only one `under` its parent. Try it:

    first=$(add '{"at":{"under":"'$sale'"}}')
    second=$(add '{"at":{"under":"'$sale'"}}')    # these are 2(1) and 2(2)
    api POST $bill/provisions/$sale/move '{"at":{"under":"'$opening'"}}'
    api POST $bill/provisions/$sale/move '{"at":{"under":"'$honey'"}}'    # now 2(a) and 2(b)
    api POST $bill/provisions/$first/move '{"at":{"before":"'$second'"},"level":"subsection"}'

What's inside each keeps its level if that still fits, and otherwise takes the one below its
parent's. So in a scheme with several optional levels, work from the top down. If there's no level
left for something inside any of them, the move gets 409 `wrong_level`, and nothing changes.

## Routes

Every route but `POST /login` and `GET /healthz` needs a bearer token. Those marked * are for the
administrator. An error is `{"error": code, "message": …}`. A write that's sent again with the same
`Idempotency-Key` header is only done once.

| Route | Body | What it does |
|-|-|-|
| `POST /login` | `name`, `password` | Returns a `token` |
| `POST /logout` | | Ends the session |
| `PUT /me/password` | `password`, `new_password` | Returns a new `token` |
| `POST /drafters` * | `name`, `password` | Adds a drafter |
| `GET /drafters` *, `DELETE /drafters/:id` * | | Lists or removes drafters |
| `PUT /schemes/:name` * | A scheme | Defines or replaces it |
| `GET /schemes`, `GET /schemes/:name` | | Lists the names, or shows a scheme |
| `POST /bills` | `scheme`, `title: {en, fr}` | Starts a bill |
| `GET /bills?from=&limit=`, `GET /bills/:bill` | | Lists bills, with the `next` page's `from`, or shows one |
| `PUT /bills/:bill/title` | `en`, `fr` | Renames it |
| `POST /bills/:bill/freeze` * | | Freezes its numbering, for good |
| `DELETE /bills/:bill` * | | Deletes a bill that isn't frozen, for good |
| `GET /bills/:bill/text/:language` | | Renders it as plain text, in `en` or `fr` |
| `GET /bills/:bill/flags` | | Lists the provisions whose two texts, or two notes, cite different targets |
| `POST /bills/:bill/provisions` | A placement | Inserts a provision, and returns its `id` and `label` |
| `GET /bills/:bill/provisions`, and `…/:id` | | Shows `number`, `text`, `revision`, `rendered`, `note`, `note_revision`, `rendered_note`, `mismatch`, `cited_by` and more |
| `PUT /bills/:bill/provisions/:id/text/:language` | `text`, and maybe `revision` | Replaces one language's text |
| `PUT /bills/:bill/provisions/:id/note/:language` | `note`, and maybe `revision` | Replaces one language's marginal note |
| `POST /bills/:bill/provisions/:id/move` | A placement | Moves it, with all that's inside it |
| `DELETE /bills/:bill/provisions/:id` | | Removes it and all that's inside it, or repeals them in a frozen bill |

**A scheme** has `levels`, `styles` and maybe `groups`, as in schemes/federal.json.
- A level has a `name`, its `numerals` (`arabic`, `lower_letters`, `upper_letters`, `lower_roman` or
  `upper_roman`), and the `marks` around a number in each language. A bill may skip a level that
  `is_optional`.
- There can be one or two groups, with the outer one first. Each has a `name`, its `numerals`, and
  the word for its `label` in each language, such as "PART".
- Each language has its own styles, and the first is its default. A style has the `nouns` for each
  level (`one`, `many`, and `own` as in "this section"), and the words for lists and ranges. These
  are printed as they are, with their spaces. A level's nouns may also have `ranged`, which takes
  the place of `many` when the numbers after it include a range.
- A style has `nouns` for each group too. The inner group's also have `within`, which is the " of
  Part " in "Division 2 of Part 1".
- The federal scheme's English styles are `and` and `or`, which give "sections 1 to 3" and "any of
  sections 1 to 3". Its French styles are `le`, `au` and `du`, which give "le paragraphe", "au
  paragraphe" and "du paragraphe". For alternatives there are `le-ou`, `au-ou` and `du-ou`, as in
  "à l’un des articles 1 à 3".
- A scheme is refused with 400 if a citation under it could be misread.

**Once a bill uses a scheme,** only these things about it can change, and any other change gets 409:
- Styles can be added, reordered or reworded, which includes adding `ranged` or taking it away.
  Every bill follows, frozen or not. No style can be removed, and each language's default has to
  stay first.
- A scheme that has no groups can gain one or two. From then on their names and numerals are fixed,
  even if no bill has a group yet, and it can't gain a second later.
- The words of the groups' labels can change until a frozen bill under the scheme has a group, even
  a repealed one. Drafts follow the new words. Any such group fixes all the words in both languages,
  so a frozen Part fixes a Division's word too, even if no bill has a Division.

**A placement** has `at`, which is `"end"` (the default), `{"before": id}`, `{"after": id}` or
`{"under": id}` for the last place inside that provision. It may also name a `level`, and has to
for a new group. A Division's `label` is like "DIVISION 2", and its `number` like "PART 1 DIVISION
2". A section's `parent` is its group, which its `number` never shows.

**A text** is a list of `{"words": "…"}` and `{"cite": {"targets": [id, …]}}`. A citation may name a
`style`, and have `"is_capitalized": true` to begin a sentence. One that has a group can only have
others of that level, or it gets 409 `mixed_targets`. To cite both, use two citations.

**A note** is refused for whatever would refuse a text. A group has a heading instead, so a note on
one gets 409 `wrong_level`.

**A mismatch** is null unless the provision is flagged. Its `only_en` lists, once each, the targets
that the English text cites and the French text doesn't, and those that the English note cites and
the French note doesn't. `only_fr` is the reverse, so a target can be in both.

**A revision** is `{"en": 0, "fr": 0}` at first, and counts the texts saved in each language. Send a
text with the number that you read, as in `"revision": 0`. If someone has saved that language since,
you get 409 `stale` and nothing changes. Without a `revision`, the text replaces whatever is there.
Notes are counted apart, in `note_revision`, and the `revision` that's sent with a note is compared
with that in the same way.

NOTES.md has the finer rules, and the quotas.

## Two limits

- Removing or repealing a provision erases its texts and notes for good, with those of all that's
  inside it. Any drafter can do either, and the service keeps no earlier copy.
- Rewording a style rewords frozen bills too, and can change their meaning. If the style `and` is
  saved with " or ", a frozen "subsections (1) and (2)" becomes "subsections (1) or (2)".

## What's proved, and what's only tested

*Proved* means that `stet prove` shows it for every input. *Checked* means that the server tests it
on every change, and saves nothing if it fails. *Only tested* means that `stet test` tries examples.

Here is each rule that must always hold, with its number in NOTES.md.

1. **A frozen number never changes, and is never reused.**
   - It's proved that no route unfreezes or deletes a frozen bill, or changes the number, level,
     parent or group of one of its provisions, or its numerals, its marks or a group's word.
   - It's checked that a repealed provision never changes.
   - It's only tested that a number is written rightly with those.
2. **An inserted number sorts strictly between its neighbors.**
   - This is proved.
   - It's only tested that the order is that of decimals, and that the spot is the one asked for.
3. **A range covers exactly the provisions cited.**
   - This is proved of every rendered text and note.
4. **A provision is flagged exactly when its two texts, or its two notes, cite different targets.**
   - This is proved, given rule 8, and so is that a `mismatch` names just the targets that differ.
5. **A citation leads its reader to the provisions that the drafter meant.**
   - It's proved that a citation covers exactly its targets, each after its level's noun, and keeps
     its style. It leaves out only parents that the reader already has, and only says "this
     section" or the like inside that provision.
   - It's checked that each target is in the same bill and in force, that a group is only cited with
     its own level, and that a search finds no citation with two readings in a scheme that's saved.
   - It's only tested that the search is right, and that a person can read a citation in just one
     way. No test covers the drafter's own words around a citation, one citation that's read as
     going on from another, or signs that merely look alike.
6. **Only the office's people see or change a bill, and some changes are the administrator's.**
   - It's proved that no route lets a drafter change a scheme, or freeze or delete a bill.
   - It's only tested that strangers and former drafters are refused.
7. **No provision in force is inside a repealed one.**
   - It's proved that this is true of a new server, and that no route makes it false. It can be
     false of data that an earlier release saved.
8. **Each provision is listed just once, under its own parent, at a level that fits there.**
   - It's proved that this is true of a new server, and that no route makes it false.
   - It's checked that each section's group is one of its bill's, and that the sections are in the
     order of their groups.
9. **In the federal scheme, alternatives never read the same as a citation of them all.**
   - This is only tested, on generated citations in every style.
10. **A text or a note that's sent with a revision never replaces one that its writer hadn't seen.**
    - It's proved that the function that saves one only accepts the present revision, and that short
      of a repeal, no route replaces one without raising its revision.
    - It's only tested that the routes pass that function the request's revision.
11. **A bill's section numbers rise from its first line to its last.**
    - This is proved.
    - It's only tested that each section is printed under its own group's heading.
12. **Saving a note never changes a number, a text or a text's revision.**
    - This is proved of the function that saves it.
    - It's only tested that the route calls just that function.

It's also proved, given rule 8, that the list of provisions has each one once, with its saved texts,
notes and revisions. The printed bill has a line for each, with any note above it, except for a
repealed one that's inside another in the same section. It's checked that a group or a repealed
provision has no note.

The proofs take the server library's word for how it keeps rows and who is calling. They end at the
value that a route returns, before that's written as JSON. They share some small helpers with the
code, which are only tested: those that find a style, add a capital, and lay out a line.

Everything else is only tested. That includes that a valid request succeeds and does what was asked,
that provisions are shown in reading order, that a citation is as short as it can be, and a reply's
other fields, such as `cited_by`. The tests compare generated edits with a plain model of a bill.
They also cover drafters who act at once, crashes, disk failures, and the largest bills and schemes.

To run the proofs and the tests, use `stet prove` and `stet test --scripts`. The largest bill with
Parts takes minutes to build, so it's run by hand, as slow/largest_grouped_bill.stet says.
