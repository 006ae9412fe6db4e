# Bilingual Numbering Schemes

An HTTP service where a drafting office keeps a bill's numbering and cross-references aligned in
English and French. The administrator defines levels and citation styles. Drafters insert and move
provisions, and cite them by permanent id. The service numbers them, words each citation in both
languages, and flags a provision whose two versions cite different targets.

## Running it

    stet build
    ADMIN_NAME=admin ADMIN_PASSWORD='a long password' tmp/main

It listens on `HOST` and `PORT` (127.0.0.1:8080), and keeps its data in the folder `DATA` (data/).
The two `ADMIN_` settings create the administrator, and are only needed the first time.

In another shell, load the federal scheme that comes with the project, and draft a bill:

    api() { curl -s -X "$1" "127.0.0.1:8080$2" -H "Authorization: Bearer $token" ${3:+--json "$3"}; }
    field() { python3 -c "import json, sys; print(json.load(sys.stdin)['$1'])"; }

    token=$(curl -s 127.0.0.1:8080/login --json '{"name":"admin","password":"a long password"}' | field token)
    api PUT /schemes/federal @schemes/federal.json > /dev/null
    bill=/bills/$(api POST /bills '{"scheme":"federal","title":{"en":"Bees Act","fr":"Loi sur les abeilles"}}' | field id)
    for name in a b c d; do declare $name=$(api POST $bill/provisions '{}' | field id); done

    cited='"targets":["'$a'","'$b'","'$c'"]'
    api PUT $bill/provisions/$d/text/en '{"text":[{"words":"Subject to "},{"cite":{'$cited'}}]}'
    api PUT $bill/provisions/$d/text/fr '{"text":[{"words":"Sous réserve "},{"cite":{'$cited',"style":"du"}}]}'
    api GET $bill/text/en    # ends with "4 Subject to sections 1 to 3"

    api POST $bill/freeze
    api POST $bill/provisions '{"at":{"after":"'$a'"}}'    # its label is 1.1
    api GET $bill/text/fr    # ends with "4 Sous réserve des articles 1, 2 et 3"

## Routes

Every route but `POST /login` and `GET /healthz` needs a bearer token. Those marked * are for the
administrator. An error is `{"error": code, "message": …}`. A write that's sent again with the same
`Idempotency-Key` header is only done once.

| Route | Body | What it does |
|-|-|-|
| `POST /login` | `name`, `password` | Returns a `token` |
| `POST /logout` | | Ends the session |
| `PUT /me/password` | `password`, `new_password` | Returns a new `token` |
| `POST /drafters` * | `name`, `password` | Adds a drafter |
| `GET /drafters` *, `DELETE /drafters/:id` * | | Lists or removes drafters |
| `PUT /schemes/:name` * | A scheme | Defines or replaces it |
| `GET /schemes`, `GET /schemes/:name` | | Lists the names, or shows a scheme |
| `POST /bills` | `scheme`, `title: {en, fr}` | Starts a bill |
| `GET /bills?from=&limit=`, `GET /bills/:bill` | | Lists bills, with the `next` page's `from`, or shows one |
| `PUT /bills/:bill/title` | `en`, `fr` | Renames it |
| `POST /bills/:bill/freeze` | | Freezes its numbering, for good |
| `DELETE /bills/:bill` | | Deletes a bill that isn't frozen |
| `GET /bills/:bill/text/:language` | | Renders it as plain text, in `en` or `fr` |
| `GET /bills/:bill/flags` | | Lists the provisions whose languages cite different targets |
| `POST /bills/:bill/provisions` | A placement | Inserts a provision, and returns its `id` and `label` |
| `GET /bills/:bill/provisions`, and `…/:id` | | Shows `number`, `text`, `rendered`, `mismatch`, `cited_by` and more |
| `PUT /bills/:bill/provisions/:id/text/:language` | `text` | Replaces one language's text |
| `POST /bills/:bill/provisions/:id/move` | A placement | Moves it, with all that's inside it |
| `DELETE /bills/:bill/provisions/:id` | | Removes it and all that's inside it, or repeals them in a frozen bill |

**A scheme** has `levels` and `styles`, as in schemes/federal.json.
- A level has a `name`, its `numerals` (`arabic`, `lower_letters`, `upper_letters`, `lower_roman` or
  `upper_roman`), and the `marks` around a number in each language. A bill may skip a level that
  `is_optional`.
- Each language has its own styles, and the first is its default. A style has the `nouns` for each
  level (`one`, `many`, and `own` as in "this section"), and the words for lists and ranges. These
  are printed as they are, with their spaces. The federal scheme's French styles are `le`, `au` and
  `du`, which give "le paragraphe", "au paragraphe" and "du paragraphe".

**A placement** has `at`, which is `"end"` (the default), `{"before": id}`, `{"after": id}` or
`{"under": id}` for the last place inside that provision. It may also name a `level`.

**A text** is a list of `{"words": "…"}` and `{"cite": {"targets": [id, …]}}`. A citation may name a
`style`, and have `"is_capitalized": true` to begin a sentence.

NOTES.md has the finer rules, and the quotas.

## What's proved, and what isn't

The proofs take the store library's word for how it keeps rows. These are proved:
- No route unfreezes or deletes a frozen bill, or changes the number, level or parent of one of its
  provisions, even a repealed one.
- The numbers under each parent always rise. A number that's inserted among frozen ones sorts
  strictly between its neighbors, and no sibling has it. That this order is the decimals' arithmetic
  order, and writing numbers as numerals, are only tested.
- The ranges and single provisions that a citation is collapsed into cover exactly the cited
  positions. Finding those positions, and wording the result, are only tested.
- The comparison of a provision's two texts finds a mismatch exactly when they cite different
  targets, and names just those targets. That the routes show it is only tested.

These are checked on every change, which isn't saved if it breaks one:
- Only the administrator changes a scheme. A bill keeps its scheme, which keeps its levels and its
  styles' names, so a frozen number is always written the same way.
- A cited provision is in the same bill, and isn't repealed. A repealed provision never changes.

The rest is only tested. Generated edits are compared with a plain list, and each rendered citation
is read back, under the federal scheme, to see that it leads to the provisions cited and no others.
Other tests cover who may call each route, drafters acting at once, crashes and disk failures, and
the largest bill that the quotas allow.
