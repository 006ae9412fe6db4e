// Builds the largest bill that the quotas allow in the real server, and sends it through each
// route, along with the largest schemes. Tests of behavior, races and failures are in src/.
import exec
import json { Json }
import tasks
import web
import ./service { call, count, field, insert, sign_in, start, under }

data LargeBill { id: Text, full_section: Text, empty_section: Text, subsection: Text }

// One section has all but one of the other provisions in it, and the text is nearly all citations.
fn build(api: web.Client) -> LargeBill {
  new = `{"scheme":"federal","title":{"en":"Large Act","fr":"Grande loi"}}`
  id = field(call(api, 201, "POST", "/bills", new), "id")
  (full_section, empty_section) = (insert(api, id, `{}`), insert(api, id, `{}`))
  subsections = tasks.map_index(5_000, max_tasks: 8, _ => insert(api, id, under(full_section)))
  _ = call(api, 409, "POST", "/bills/{id}/provisions", under(full_section))
  paragraphs =
    tasks.map_index(14_998, max_tasks: 8, at => insert(api, id, under(subsections[at % 5_000])))
  _ = call(api, 409, "POST", "/bills/{id}/provisions", `{}`)

  // Each text nearly fills a request, and the one after these would take the bill past 10 MB.
  for at in 0..=158 {
    targets = json.encode(paragraphs[at * 80..at * 80 + 1_800])
    text = `{"text":[{"cite":{"targets":` + targets + `,"style":"du-ou"}}],"revision":0}`
    status: u16 = if at < 158 { 204 } else { 409 }
    _ = call(api, status, "PUT", "/bills/{id}/provisions/{subsections[at]}/text/fr", text)
  }

  LargeBill { id, full_section, empty_section, subsection: subsections[0] }
}

// It nearly fills a request. Every level but the first is optional, and no two words are alike, so
// the search for a citation with two readings has many to try. `padding` goes before each word for
// a list or a range, and the search has to read through it to tell them apart.
fn largest_scheme(numerals: Str, style_count: Int, padding: Str, has_ranged: Bool = false) -> Text {
  levels = List.filled_by(10, at => {
    marks = json.object().put("before", "([<|/_~*+="[at..at + 1]).put("after", ")").finish()
    `{"name":"NAME","numerals":"NUMERALS","is_optional":SKIP,"marks":{"en":MARKS,"fr":MARKS}}`
      .replace("NAME", "{at}")
      .replace("NUMERALS", numerals)
      .replace("SKIP", "{at > 0}")
      .replace("MARKS", marks)
  })

  styles = List.filled_by(style_count, at => {
    nouns = List.filled_by(10, level => {
      `"NAME":{"one":"WORDo ","many":"WORDm ","own":"WORD"RANGED}`
        .replace("RANGED", if has_ranged { `,"ranged":"WORDg "` } else { "" })
        .replace("NAME", "{level}")
        .replace("WORD", word(at * 10 + level))
    })

    `{"name":"NAME","separator":"PAD WORDs ","last_separator":"PAD WORDl ","range":"PAD WORDr ","nouns":{NOUNS}}`
      .replace("NAME", "{at}")
      .replace("PAD", padding)
      .replace("WORD", word(at))
      .replace("NOUNS", nouns.join(","))
  })

  `{"levels":[LEVELS],"styles":{"en":[ENGLISH],"fr":[FRENCH]}}`
    .replace("LEVELS", levels.join(","))
    .replace("ENGLISH", styles.join(","))
    .replace("FRENCH", styles[0])
}

// Adds two groups, and their nouns in each style. They're numbered in capitals, since without
// marks, a number in small letters could be one of these short nouns.
fn with_groups(scheme: Str, padding: Str) -> Text {
  groups = ["p", "d"].map(name => {
    `{"name":"NAME","numerals":"upper_letters","label":{"en":"NAME","fr":"NAME"}}`.replace(
      "NAME",
      name,
    )
  })

  var text = ""
  for at, piece in scheme.split_text(`"nouns":{`).list() {
    nouns = `"nouns":{"p":{"one":"WORDp ","many":"WORDq ","own":"WORDt"},`
      + `"d":{"one":"WORDu ","many":"WORDv ","own":"WORDx","within":"PAD WORDw "},`
    if at > 0 {
      text.add(nouns.replace("WORD", word(at)).replace("PAD", padding))
    }

    text.add(piece)
  }

  text.replace(`{"levels"`, `{"groups":[` + groups.join(",") + `],"levels"`)
}

// A different word of three letters for each number below 1,000.
fn word(number: Int) -> Text {
  number.zero_pad(3).bytes.map(digit => "{Char(digit - '0' + 'a')}").join("")
}

// A request can be filled by many styles, by `ranged` nouns or by long phrases, whether of signs,
// of marks or of words that could be numbers. Each such scheme is saved, or else refused for its
// flaw.
fn send_largest_schemes(api: web.Client) {
  for numerals in ["arabic", "lower_letters", "lower_roman"] {
    _ = call(api, 201, "PUT", "/schemes/{numerals}", largest_scheme(numerals, 100, ""))
    _ = call(
      api,
      200,
      "PUT",
      "/schemes/{numerals}",
      largest_scheme(numerals, 85, "", has_ranged: true),
    )

    long = " et de la".repeat(6)
    _ = call(
      api,
      200,
      "PUT",
      "/schemes/{numerals}",
      with_groups(largest_scheme(numerals, 66, long), long),
    )
    for padding in ["!".repeat(54), "(".repeat(54), " i".repeat(27), " et de la".repeat(6)] {
      scheme = largest_scheme(numerals, 85, padding)
      _ = call(api, 200, "PUT", "/schemes/{numerals}", scheme)

      // The last style's word for a range is now the first one's for a list.
      flawed = scheme.replace(" {word(84)}r ", " {word(0)}l ")
      if field(call(api, 400, "PUT", "/schemes/{numerals}", flawed), "error") != "two_readings" {
        panic("the scheme was refused for another reason")
      }
    }
  }
}

fn main() {
  var server = start()
  api = sign_in()
  send_largest_schemes(api)

  LargeBill { id, full_section, empty_section, subsection } = build(api)
  if count(call(api, 200, "GET", "/bills/{id}/provisions"), "provisions") != 20_000 {
    panic("a provision is missing")
  }

  if count(call(api, 200, "GET", "/bills/{id}/flags"), "flags") != 158 {
    panic("a flag is missing")
  }

  _ = call(api, 200, "GET", "/bills/{id}/provisions/{full_section}")

  // Each of these moves gives a new level to all that's in the section.
  for level in ["paragraph", "subsection"] {
    placement =
      json.object().put("level", level).object("at", json.object().put("under", full_section))
    _ = call(api, 204, "POST", "/bills/{id}/provisions/{subsection}/move", placement.finish())
    listed = call(api, 200, "GET", "/bills/{id}/provisions")
    if listed.count(`"level":` + json.quote(level)) != 5_000 { panic("a sibling kept its level") }
  }

  _ = call(api, 204, "POST", "/bills/{id}/provisions/{full_section}/move", under(empty_section))
  _ = call(api, 204, "POST", "/bills/{id}/freeze")
  french = call(api, 200, "GET", "/bills/{id}/text/fr")

  // The bill is really on the disk.
  _ = exec.stop(server, :kill, 0s)
  server = start()
  if call(api, 200, "GET", "/bills/{id}/text/fr") != french { panic("the text has changed") }

  _ = call(api, 204, "DELETE", "/bills/{id}/provisions/{empty_section}")
  if call(api, 200, "GET", "/bills/{id}/text/en") != "Large Act\n\n1 [Repealed]\n" {
    panic("the section isn't repealed")
  }

  _ = call(api, 204, "DELETE", "/bills/{build(api).id}")
  if exec.stop(server, :term, 10s) is not :exited(0) { panic("the server didn't stop cleanly") }
}
