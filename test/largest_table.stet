// The largest table that the server takes, and answers about it.
import json

pub const years = 60
pub const ages = 240

// Every amount is less than the one before, so every ratio is unusual. `header` has the ages.
pub fn csv(header: [Int], cents: Int, has_premiums: Bool) -> Text {
  require header.size == ages

  var text = if has_premiums { "year,premium" } else { "year" }
  for age in header { text.add(",{age}") }
  for year in 1..=years {
    text.add("\n{1960 + year}")
    if has_premiums { text.add(",10000000000000") }
    for age in 1..=ages {
      text.add(",{9_999_999_999_999 - age * year * year * 1_000_000}.{cents}")
    }
  }

  text
}

// Each part is JSON already, so that a long note is quoted only once.
pub fn answer(subject: Str, choice: Str, note: Str? = none) -> Text {
  noted = note.map(text => `,"note":` + text) else ""
  `{"subject":` + subject + `,"choice":` + choice + noted + "}"
}

pub fn average_subject(from: Int, to: Int) -> Text {
  json.object().put("kind", "average").put("from", from).put("to", to).finish()
}
