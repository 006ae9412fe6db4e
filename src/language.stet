// The two languages that every bill is written in.
import json { Json }

pub type Language = en | fr
pub Language is Json

// Something that has an English version and a French one.
pub data Both<T> { en: T, fr: T }
pub Both<T: Json> is Json

pub fn Both.get(self, language: Language) -> edit T {
  match language {
    :en => @en
    :fr => @fr
  }
}
