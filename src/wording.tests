// How the models write requests and replies. Like them, this calls nothing of the server's. It has
// none of their rules.

pub fn list_word(numbers: [Int]) -> Text {
  if numbers.is_empty() { "-" } else { numbers.map(number => "{number}").join(",") }
}

pub fn skill_word(is_certified: Bool) -> Str {
  if is_certified { "legal" } else { "-" }
}

// The times are minutes after midnight.
pub fn span_words(start: Int, end: Int) -> Text {
  [start, end].map(time => "@{(time / 60).zero_pad(2)}:{(time % 60).zero_pad(2)}").join(" ")
}

// A FETCH has a word after its count.
pub fn listing(lines: [Text], after_count: Str = "") -> Text {
  "OK {lines.size}{after_count}{lines.map(line => "\n{line}").join("")}"
}
