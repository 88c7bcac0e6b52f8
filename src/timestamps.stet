// The ways that a time may be written. All are read as milliseconds.
//
// In a subtitle file, times have lines of their own. In a .txt file they may be anywhere among the
// words, and they're taken out in two stages:
// 1. `tokens.read` drops each token that `stands_alone`. Those are layout, so it's proved that
//    adjusting them changes no word.
// 2. `pieces.for_each` finds those that touch a word or a mark, as in "[62.5]Hi" or "10:30.", by
//    `bracketed_at` and `in_word`. Those become no word either, except in "9:00-ish", but a mark
//    beside one may still end a sentence.
//
// What the times say only matters for telling a regeneration. Since the first stage has dropped
// most of them, `pieces.times_in` gets them all by running the second on the file's own text.

// Whether a token of a .txt file is nothing but a time, as in [1:02] or (1:02-1:07).
pub fn stands_alone(token: Str) -> Bool {
  if bracketed_at(token)?.size == token.size { return true }
  inside = token.trim_chars(brackets)

  // Punctuation after a time may end a sentence, so that token is left to be read with the words.
  inside.bytes.last() is some('0'..='9' | 's')
    and inside.find_in(brackets) is none
    and in_word(inside) is not none
}

const brackets = ascii_set("[]()")

// A time in milliseconds, and how many bytes it takes.
pub data BracketedTime { time: Int, size: Int }

// The time that the text starts with, if it's like [62.5]. Anywhere else, 62.5 is a word.
pub fn bracketed_at(text: Str) -> BracketedTime? {
  if not text.starts_with("[") { return none }
  end = text.bytes.skip(1, number_bytes)
  if text.get(end) != ']' { return none }
  number = text[1..end].trim()
  time = try parse_seconds(number.trim_prefix("-"))
  BracketedTime { time: if number.starts_with("-") { -time } else { time }, size: end + 1 }
}

const number_bytes = ascii_set("0123456789.- ")

// Reads one timestamp, or a range such as 1:02-1:07 or 0:01:02.000,0:01:07.000.
pub fn in_word(word: Str) -> List<Int>? {
  if not (try word.get(0)).is_digit() { return none }
  (start, end) = word.cut(if word.has(',') and word.count(".") == 2 { ',' } else { '-' })
  var times: List<Int> = [try parse_plain_time(start)]
  if end is some(text) { times.push(try parse_plain_time(text)) }
  times
}

// Plain text also has timecodes, as in 00;01;02;12, and units, as in 62.5s, 1m02s or 1h01m02s.
fn parse_plain_time(text: Str) -> Int? {
  if text.count(":") + text.count(";") == 3 { return parse_timestamp(text.replace(";", ":")) }
  clock = text.strip_suffix("s") else return parse_timestamp(text)
  (minutes, some(seconds)) = clock.cut('m') else return parse_seconds(clock)
  if minutes.has('.') or minutes.has(',') or seconds.to_float() is none { return none }
  parse_timestamp(minutes.replace("h", ":") + ":" + seconds)
}

// Seconds on their own need their point, since 1990s and [62] are words.
fn parse_seconds(text: Str) -> Int? {
  if text.has('.') and text.to_float() is not none { parse_timestamp("0:0" + text) } else { none }
}

// Shifting a whole file can move its first cues to before the start.
pub fn parse_cue_time(text: Str) -> Int? {
  time = try parse_timestamp(text.trim_prefix("-"))
  if text.starts_with("-") { -time } else { time }
}

// Reads minutes and seconds, with optional hours and a fraction, as in 1:02 or 00:01:02,500.
fn parse_timestamp(text: Str) -> Int? {
  if not text.has(':') { return none }
  (clock, fraction) = text.cut(if text.has(',') { ',' } else { '.' })
  var seconds = 0
  for part in clock.split(':') {
    number = try Int.of(try part.parse_digits(10))
    seconds = try (try seconds.checked_mul(60)).checked_add(number)
  }

  milliseconds = try (fraction else "").first_bytes(3).pad_end(3, '0').parse_digits(10)
  (try seconds.checked_mul(1000)).checked_add(try Int.of(milliseconds))
}
