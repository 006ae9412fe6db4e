// What the API calls a scheme, a level or a style. A name is never printed in a bill.

const name_bytes = ascii_set("abcdefghijklmnopqrstuvwxyz0123456789_-")

pub type Name = Text
  where 1 <= it.size <= 40 and it.bytes.all(byte => name_bytes.has(byte)),
    "must be 1 to 40 of a-z, 0-9, _ and -"
