// Times, which are whole minutes in UTC, and the spans between them.
import time

// Counts from the start of 1970 to the end of 9999.
pub type Minute = Int where 0 <= it < 4_223_371_680

// A span includes its start, but not its end.
pub data Span { start: Minute, end: Minute } where start < end

pub fn Span.minutes(self) -> Int { @end - @start }

pub fn Span.overlaps(self, other: Span) -> Bool { @start < other.end and other.start < @end }

// Returns the minutes between the two, which are negative if they overlap.
pub fn Span.gap(self, other: Span) -> Int { max(@start, other.start) - min(@end, other.end) }

pub spec fn Span.has(self, minute: Int) -> Bool { @start <= minute < @end }

pub spec fn any_has(spans: [Span], minute: Int) -> Bool {
  any span in spans { span.has(minute) }
}

// Returns what's left before and after the other span.
pub fn Span.without(self, other: Span) -> List<Span> {
  claim every minute: Int {
    any_has(result, minute) == (@has(minute) and not other.has(minute))
  }

  claim every part in result { @start <= part.start and part.end <= @end }

  var parts = List<Span>()
  if @start < other.start {
    parts.push(Span { start: @start, end: min(@end, other.start) })
  }

  if other.end < @end {
    parts.push(Span { start: max(@start, other.end), end: @end })
  }

  parts
}

pub fn Span.text(self) -> Text { "{minute_text(@start)} {minute_text(@end)}" }

pub fn minute_of(moment: Moment) -> Minute {
  Minute.of(moment.seconds() / 60) else panic("the clock is between 1970 and 9999")
}

const date_and_minute_size = 16  // as in 2040-03-01T09:30

// Reads an RFC 3339 time without its seconds, as in 2040-03-01T09:30Z or 2040-03-01T09:30-05:00.
pub fn parse_minute(text: [u8]) -> Minute? {
  if text.size <= date_and_minute_size { return none }
  offset = text[date_and_minute_size..]
  if offset[0] is not 'Z' | '+' | '-' { return none }
  moment = try time.parse(concat([text[..date_and_minute_size], ":00", offset]))
  Minute.of(moment.seconds() / 60)
}

pub fn minute_text(minute: Minute) -> Text {
  "{time.format(Moment.from_seconds(minute * 60)).first_bytes(date_and_minute_size)}Z"
}

expect parse_minute("1970-01-01T01:30Z") == 90
expect parse_minute("2040-03-01T09:30-05:00") == parse_minute("2040-03-01T14:30Z")

test "a time needs a real date, an offset and no seconds" {
  text = each(
    "2040-02-30T09:30Z",
    "2040-03-01T09:30",
    "2040-03-01T09:30:00Z",
    "2040-03-01T09:30.5Z",
    "1969-12-31T23:59Z",
    "9999-12-31T23:59-00:01",
  )
  expect parse_minute(text) is none
}

test "a time reads back as it was written" (minute: Minute) {
  expect parse_minute(minute_text(minute)) == minute
}

test "taking one span from another leaves exactly the minutes that it didn't have" {
  (start, cut_start) = (each(0..4), each(0..4))
  span = Span { start, end: start + each(1..4) }
  cut = Span { start: cut_start, end: cut_start + each(1..4) }
  for minute in 0..8 {
    is_left = span.start <= minute < span.end and not (cut.start <= minute < cut.end)
    expect span.without(cut).any(part => part.start <= minute < part.end) == is_left
  }
}
