// The values that requests are made of. Each one's range is part of its type, so it's checked once,
// where it's read from a request or from the disk.

// Names an interpreter, a client, a job, a place or a skill.
pub type Name = Text where is_name(it)

fn is_name(text: Str) -> Bool {
  1 <= text.size <= 64
    and text != "-"
    and text.bytes.all(c => c is 'a'..='z' | '0'..='9' | '-' | '_' | '.')
}

pub const max_rest_minutes = 12 * 60
pub const max_travel_minutes = 12 * 60

pub type TravelMinutes = Int where 0 <= it <= max_travel_minutes
pub type RestMinutes = Int where 0 <= it <= max_rest_minutes

pub const max_depth = 16

// The most moves that a chain may have.
pub type Depth = Int where 1 <= it <= max_depth

// Counts the changes to schedules. Each job and interpreter keeps the revision of its latest one.
pub type Revision = Int where it >= 0

// What a client thinks of an interpreter.
pub type Stance = preferred | neutral | excluded

// Writes names as one word: with commas between them, or as "-" if there are none.
pub fn list_text(names: [Name]) -> Text {
  if names.is_empty() { "-" } else { names.join(",") }
}
