// What the tests share: the scheme of Canada's federal statutes.
import json
import ./scheme { Scheme }

pub const federal_json: Str = embed "../schemes/federal.json"

pub fn federal() -> Scheme {
  json.decode_strict<Scheme>(federal_json) catch e { panic("{e}") }
}
