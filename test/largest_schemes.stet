// Sends the largest schemes that fit in a request to the real server.
import json
import web
import ./service { call, expect_refusal, read_across_restart, sign_in, start, stop }

// It nearly fills a request. Every level but the first is optional, and no two words are alike, so
// the search for a citation with two readings has many to try. `padding` goes before each word for
// a list or a range, and the search has to read through it to tell them apart.
fn largest_scheme(numerals: Str, style_count: Int, padding: Str, has_ranged: Bool = false) -> Text {
  levels = List.filled_by(10, at => {
    marks = json.object().put("before", "([<|/_~*+="[at..at + 1]).put("after", ")").finish()
    `{"name":"NAME","numerals":"NUMERALS","is_optional":SKIP,"marks":{"en":MARKS,"fr":MARKS}}`
      .replace("NAME", "{at}")
      .replace("NUMERALS", numerals)
      .replace("SKIP", "{at > 0}")
      .replace("MARKS", marks)
  })

  styles = List.filled_by(style_count, at => {
    nouns = List.filled_by(10, level => {
      `"NAME":{"one":"WORDo ","many":"WORDm ","own":"WORD"RANGED}`
        .replace("RANGED", if has_ranged { `,"ranged":"WORDg "` } else { "" })
        .replace("NAME", "{level}")
        .replace("WORD", word(at * 10 + level))
    })

    `{"name":"NAME","separator":"PAD WORDs ","last_separator":"PAD WORDl ","range":"PAD WORDr ","nouns":{NOUNS}}`
      .replace("NAME", "{at}")
      .replace("PAD", padding)
      .replace("WORD", word(at))
      .replace("NOUNS", nouns.join(","))
  })

  `{"levels":[LEVELS],"styles":{"en":[ENGLISH],"fr":[FRENCH]}}`
    .replace("LEVELS", levels.join(","))
    .replace("ENGLISH", styles.join(","))
    .replace("FRENCH", styles[0])
}

// Adds two groups, and their nouns in each style. They're numbered in capitals, since without
// marks, a number in small letters could be one of these short nouns.
fn with_groups(scheme: Str, padding: Str) -> Text {
  groups = ["p", "d"].map(name => {
    `{"name":"NAME","numerals":"upper_letters","label":{"en":"NAME","fr":"NAME"}}`.replace(
      "NAME",
      name,
    )
  })

  var text = ""
  for at, piece in scheme.split_text(`"nouns":{`).list() {
    nouns = `"nouns":{"p":{"one":"WORDp ","many":"WORDq ","own":"WORDt"},`
      + `"d":{"one":"WORDu ","many":"WORDv ","own":"WORDx","within":"PAD WORDw "},`
    if at > 0 {
      text.add(nouns.replace("WORD", word(at)).replace("PAD", padding))
    }

    text.add(piece)
  }

  text.replace(`{"levels"`, `{"groups":[` + groups.join(",") + `],"levels"`)
}

// A different word of three letters for each number below 1,000.
fn word(number: Int) -> Text {
  number.zero_pad(3).bytes.map(digit => "{Char(digit - '0' + 'a')}").join("")
}

// A request can be filled by many styles, by `ranged` nouns or by long phrases, whether of signs,
// of marks or of words that could be numbers. Each such scheme is saved, or else refused for its
// flaw.
fn send_largest_schemes(api: web.Client) {
  for numerals in ["arabic", "lower_letters", "lower_roman"] {
    _ = call(api, 201, "PUT", "/schemes/{numerals}", largest_scheme(numerals, 100, ""))
    _ = call(
      api,
      200,
      "PUT",
      "/schemes/{numerals}",
      largest_scheme(numerals, 85, "", has_ranged: true),
    )

    long = " et de la".repeat(6)
    _ = call(
      api,
      200,
      "PUT",
      "/schemes/{numerals}",
      with_groups(largest_scheme(numerals, 66, long), long),
    )
    for padding in ["!".repeat(54), "(".repeat(54), " i".repeat(27), " et de la".repeat(6)] {
      scheme = largest_scheme(numerals, 85, padding)
      _ = call(api, 200, "PUT", "/schemes/{numerals}", scheme)

      // The last style's word for a range is now the first one's for a list.
      flawed = scheme.replace(" {word(84)}r ", " {word(0)}l ")
      expect_refusal(api, 400, "two_readings", "PUT", "/schemes/{numerals}", flawed)
    }
  }
}

fn main() {
  var server = start()
  api = sign_in()
  send_largest_schemes(api)
  _ = read_across_restart(edit server, api, "/schemes/lower_roman")
  stop(edit server)
}
