// Takes a transcript's layout away: line breaks, spacing, timings, cue numbers and notes. What's
// left is its tokens, which are the runs of spoken text between spaces.

pub table Format | extension: Str {
  srt            | ".srt"
  vtt            | ".vtt"
  plain          | ".txt"
}

// Lines and columns count from 1, and a column counts characters.
pub data Position { line: Int, column: Int }

// The tokens, where each one starts, and the cues' times in milliseconds.
pub data Tokens { texts: List<Str> = [], positions: List<Position> = [], times: List<Int> = [] }

// Two versions with the same tokens differ only in their layout.
pub spec fn spoken(text: Str, format: Format) -> [[u8]] {
  spoken_until(lines_of(text), lines_of(text).size, format)
}

spec fn spoken_until(lines: [Str], end: Int, format: Format) -> [[u8]] {
  decreases end

  if not (0 < end <= lines.size) { return [] }
  earlier = spoken_until(lines, end - 1, format)
  if not is_speech(lines, end - 1, format) { return earlier }
  earlier + lines[end - 1].word_list().filter(token => is_spoken(token, format))
}

spec fn is_spoken(token: [u8], format: Format) -> Bool {
  token.size <= Size.max_items() and is_utf8(token) and not is_timestamp(token, format)
}

spec fn is_speech(lines: [Str], at: Int, format: Format) -> Bool {
  0 <= at < lines.size
    and not (is_cue_number(lines[at]) and at + 1 < lines.size and is_timing(lines[at + 1]))
    and (format is :plain or (is_in_cue(lines, at + 1, format) and not is_timing(lines[at])))
}

// A cue starts at its timing. In WebVTT it ends at an empty line, which a note or a style may
// follow. A line of spaces isn't empty.
spec fn is_in_cue(lines: [Str], end: Int, format: Format) -> Bool {
  decreases end

  if not (0 < end <= lines.size) { return false }
  is_timing(lines[end - 1])
    or (is_in_cue(lines, end - 1, format) and not (format is :vtt and lines[end - 1].is_empty()))
}

pub fn read(text: Str, format: Format) -> Tokens {
  claim result.texts == spoken(text, format)

  var tokens = Tokens {}, is_inside = false
  lines = lines_of(text)
  for index, line in lines {
    invariant is_inside == is_in_cue(lines, index, format)
    invariant tokens.texts == spoken_until(lines, index, format)

    if is_timing(line) {
      is_inside = true
      if format is not :plain {
        tokens.times.append(line.words().filter_map(token => parse_cue_time(token)))
        continue
      }
    } else if format is :vtt and line.is_empty() {
      is_inside = false
    }

    if is_cue_number(line) and lines.get(index + 1) is some(next) and is_timing(next) { continue }
    if format is :plain or is_inside { tokens.add_line(line, index + 1, format) }
  }

  tokens
}

// A line ends in LF, CR LF or CR alone.
fn lines_of(text: Str) -> List<Str> {
  if not text.has('\r') { return text.lines() }
  var lines = List<Str>()
  for line in text.lines() {
    for part in line.split('\r') { lines.push(part) }
  }

  lines
}

fn Tokens.add_line(edit self, line: Str, line_number: Int, format: Format) {
  from line

  claim @texts == old @texts + line.word_list().filter(word => is_spoken(word, format))

  var at = 0, column = 1
  for token in line.words() {
    invariant @texts + _rest.remaining().filter(later => is_spoken(later, format))
      == old @texts + line.word_list().filter(word => is_spoken(word, format))

    start = line.bytes.skip(at, spaces)
    column += start - at
    if not is_timestamp(token, format) {
      @texts.push(token)
      @positions.push(Position { line: line_number, column })
    }

    at = start + token.size
    column += token.char_count()
  }
}

const spaces = ascii_set_where(byte => byte.is_space())

fn is_cue_number(line: Str) -> Bool { line.trim().parse_digits(10) is not none }

fn is_timing(line: Str) -> Bool {
  (start, rest) = line.cut_text("-->")
  rest is not none and parse_cue_time(start.trim()) is not none
}

// Only plain text has timestamps among its words, as in [1:02] or (1:02-1:07).
fn is_timestamp(token: Str, format: Format) -> Bool {
  if format is not :plain { return false }
  if bracketed_time_at(token)?.size == token.size { return true }
  inside = token.trim_chars(brackets)

  // Punctuation after a time may end a sentence, so that token is left to be read with the words.
  inside.bytes.last() is some('0'..='9' | 's')
    and inside.find_in(brackets) is none
    and timestamps_in(inside) is not none
}

const brackets = ascii_set("[]()")

// A time in milliseconds, and how many bytes it takes.
pub data BracketedTime { time: Int, size: Int }

// The time that the text starts with, if it's like [62.5]. Anywhere else, 62.5 is a word.
pub fn bracketed_time_at(text: Str) -> BracketedTime? {
  if not text.starts_with("[") { return none }
  end = text.bytes.skip(1, number_bytes)
  if text.get(end) != ']' { return none }
  number = text[1..end].trim()
  time = try parse_seconds(number.trim_prefix("-"))
  BracketedTime { time: if number.starts_with("-") { -time } else { time }, size: end + 1 }
}

const number_bytes = ascii_set("0123456789.- ")

// Reads one timestamp, or a range such as 1:02-1:07 or 0:01:02.000,0:01:07.000.
pub fn timestamps_in(word: Str) -> List<Int>? {
  if not (try word.get(0)).is_digit() { return none }
  (start, end) = word.cut(if word.has(',') and word.count(".") == 2 { ',' } else { '-' })
  var times: List<Int> = [try parse_plain_time(start)]
  if end is some(text) { times.push(try parse_plain_time(text)) }
  times
}

// Plain text also has timecodes, as in 00;01;02;12, and units, as in 62.5s, 1m02s or 1h01m02s.
fn parse_plain_time(text: Str) -> Int? {
  if text.count(":") + text.count(";") == 3 { return parse_timestamp(text.replace(";", ":")) }
  clock = text.strip_suffix("s") else return parse_timestamp(text)
  (minutes, some(seconds)) = clock.cut('m') else return parse_seconds(clock)
  if minutes.has('.') or minutes.has(',') or seconds.to_float() is none { return none }
  parse_timestamp(minutes.replace("h", ":") + ":" + seconds)
}

// Seconds on their own need their point, since 1990s and [62] are words.
fn parse_seconds(text: Str) -> Int? {
  if text.has('.') and text.to_float() is not none { parse_timestamp("0:0" + text) } else { none }
}

// Shifting a whole file can move its first cues to before the start.
fn parse_cue_time(text: Str) -> Int? {
  time = try parse_timestamp(text.trim_prefix("-"))
  if text.starts_with("-") { -time } else { time }
}

// Reads minutes and seconds, with optional hours and a fraction, as in 1:02 or 00:01:02,500.
fn parse_timestamp(text: Str) -> Int? {
  if not text.has(':') { return none }
  (clock, fraction) = text.cut(if text.has(',') { ',' } else { '.' })
  var seconds = 0
  for part in clock.split(':') {
    number = try Int.of(try part.parse_digits(10))
    seconds = try (try seconds.checked_mul(60)).checked_add(number)
  }

  milliseconds = try (fraction else "").first_bytes(3).pad_end(3, '0').parse_digits(10)
  (try seconds.checked_mul(1000)).checked_add(try Int.of(milliseconds))
}
