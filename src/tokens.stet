// Takes a transcript's layout away: line breaks, spacing, timings, cue numbers and notes. What's
// left is its tokens, which are the runs of spoken text between spaces.
import ./timestamps

pub table Format | extension: Str {
  srt            | ".srt"
  vtt            | ".vtt"
  plain          | ".txt"
}

// Lines and columns count from 1, and a column counts characters.
pub data Position { line: Int, column: Int }

// The tokens, where each one starts, and the cues' times in milliseconds.
pub data Tokens { texts: List<Str> = [], positions: List<Position> = [], times: List<Int> = [] }

// Two versions with the same tokens differ only in their layout.
pub spec fn spoken(text: Str, format: Format) -> [[u8]] {
  spoken_until(lines_of(text), lines_of(text).size, format)
}

spec fn spoken_until(lines: [Str], end: Int, format: Format) -> [[u8]] {
  decreases end

  if not (0 < end <= lines.size) { return [] }
  earlier = spoken_until(lines, end - 1, format)
  if not is_speech(lines, end - 1, format) { return earlier }
  earlier + lines[end - 1].word_list().filter(token => is_spoken(token, format))
}

spec fn is_spoken(token: [u8], format: Format) -> Bool {
  token.size <= Size.max_items() and is_utf8(token) and not is_timestamp(token, format)
}

spec fn is_speech(lines: [Str], at: Int, format: Format) -> Bool {
  0 <= at < lines.size
    and not (is_cue_number(lines[at]) and at + 1 < lines.size and is_timing(lines[at + 1]))
    and (format is :plain or (is_in_cue(lines, at + 1, format) and not is_timing(lines[at])))
}

// A cue starts at its timing. In WebVTT it ends at an empty line, which a note or a style may
// follow. A line of spaces isn't empty.
spec fn is_in_cue(lines: [Str], end: Int, format: Format) -> Bool {
  decreases end

  if not (0 < end <= lines.size) { return false }
  is_timing(lines[end - 1])
    or (is_in_cue(lines, end - 1, format) and not (format is :vtt and lines[end - 1].is_empty()))
}

pub fn read(text: Str, format: Format) -> Tokens {
  claim result.texts == spoken(text, format)

  var tokens = Tokens {}, is_inside = false
  lines = lines_of(text)
  for index, line in lines {
    invariant is_inside == is_in_cue(lines, index, format)
    invariant tokens.texts == spoken_until(lines, index, format)

    if is_timing(line) {
      is_inside = true
      if format is not :plain {
        tokens.times.append(line.words().filter_map(token => timestamps.parse_cue_time(token)))
        continue
      }
    } else if format is :vtt and line.is_empty() {
      is_inside = false
    }

    if is_cue_number(line) and lines.get(index + 1) is some(next) and is_timing(next) { continue }
    if format is :plain or is_inside { tokens.add_line(line, index + 1, format) }
  }

  tokens
}

// A line ends in LF, CR LF or CR alone.
fn lines_of(text: Str) -> List<Str> {
  if not text.has('\r') { return text.lines() }
  var lines = List<Str>()
  for line in text.lines() {
    for part in line.split('\r') { lines.push(part) }
  }

  lines
}

fn Tokens.add_line(edit self, line: Str, line_number: Int, format: Format) {
  from line

  claim @texts == old @texts + line.word_list().filter(word => is_spoken(word, format))

  var at = 0, column = 1
  for token in line.words() {
    invariant @texts + _rest.remaining().filter(later => is_spoken(later, format))
      == old @texts + line.word_list().filter(word => is_spoken(word, format))

    start = line.bytes.skip(at, spaces)
    column += start - at
    if not is_timestamp(token, format) {
      @texts.push(token)
      @positions.push(Position { line: line_number, column })
    }

    at = start + token.size
    column += token.char_count()
  }
}

const spaces = ascii_set_where(byte => byte.is_space())

fn is_cue_number(line: Str) -> Bool { line.trim().parse_digits(10) is not none }

fn is_timing(line: Str) -> Bool {
  (start, rest) = line.cut_text("-->")
  rest is not none and timestamps.parse_cue_time(start.trim()) is not none
}

// Only plain text has timestamps among its words.
fn is_timestamp(token: Str, format: Format) -> Bool {
  format is :plain and timestamps.stands_alone(token)
}
