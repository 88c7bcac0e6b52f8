// Cuts speech into pieces, and says whether each is a word, a time or only punctuation.
import unicode
import ./timestamps
import ./tokens { Format }

// A word or a time, with the punctuation on each side. One that's only punctuation is all opening.
pub data Piece {
  opening: Str = "",
  body: Str = "",
  closing: Str = "",
  times: List<Int>? = none,  // What the body says, if it's a time.
}

pub fn Piece.size(self) -> Size { @opening.size + @body.size + @closing.size }

pub fn Piece.is_word(self) -> Bool { not @body.is_empty() and @times is none }

pub fn Piece.unsigned_body(self) -> Str { after_minus(@body) else @body }

// Visits each piece with its offset in bytes. The spaces between them are left out.
pub fn for_each(text: Str, format: Format, visit: fn(Piece, Size)) {
  // Nothing but closing brackets has come since the last word.
  var follows_word = false, rest = text
  while not rest.is_empty() {
    if rest[0] == ' ' {
      follows_word = false
      rest = rest[1..]
      continue
    }

    piece = first_piece(rest, format, follows_word)
    visit(piece, text.size - rest.size)
    follows_word = piece.is_word() or (follows_word and piece.opening is ")" | "]")
    rest = rest[piece.size()..]
  }
}

// All of the times in a .txt file, in order, including those that aren't among its tokens.
pub fn times_in(text: Str) -> List<Int> {
  var times = List<Int>(), rest = text.trim_start()
  while rest.words().first() is some(first) {
    // A time may have spaces inside its brackets.
    token = rest[..timestamps.bracketed_at(rest)?.size else first.size]
    if token.bytes.any(byte => byte.is_digit()) {
      for_each(token, :plain, (piece, _) => if piece.times is some(found) { times.extend(found) })
    }

    rest = rest[token.size..].trim_start()
  }

  times
}

fn first_piece(text: Str, format: Format, follows_word: Bool) -> Piece {
  if format is not :plain { return cut_piece(text, follows_word) }

  // This comes before cutting, since a number such as 62.5 is only a time with its brackets.
  if timestamps.bracketed_at(text) is some(found) {
    return Piece { body: text[..found.size], times: [found.time] }
  }

  var piece = cut_piece(text, follows_word)
  piece.times = timestamps.in_word(piece.unsigned_body())
  piece
}

// The piece is the separator that the text starts with, or else all that comes before one. It also
// ends after a hyphen, so that wrapping a line there makes no difference.
fn cut_piece(text: Str, follows_word: Bool) -> Piece {
  plain_size = text.bytes.skip(0, plain_bytes)
  if text.get(plain_size) == ' ' { return Piece { body: text[..plain_size] } }

  var body_start: Size? = none, end = text.size
  for (at, char) in unicode.char_indices(text) {
    size = separator_size(char, text[at..])
    if size > 0 {
      end = if at == 0 { size } else { at }
      break
    }

    if body_start is none
        and (is_word_char(char) or is_minus(text[at..], follows_word and at == 0)) {
      body_start = at
    } else if char == '-' {
      end = at + 1
      break
    }
  }

  start = body_start else return Piece { opening: text[..end] }
  (body, closing) = unicode.split_suffix_where(text[start..end], char => not is_word_char(char))

  // A lone dot in front is part of a name, as in .NET.
  if text[..start] == "." and after_minus(body) is none {
    return Piece { body: text[..body.size + 1], closing }
  }

  Piece { opening: text[..start], body, closing }
}

// Most words have only these, which are quick to skip.
const plain_bytes = ascii_set_where(byte => byte.is_letter() or byte.is_digit())

fn separator_size(first: Char, text: Str) -> Int {
  match first {
    '-' => if text.starts_with("--") { text.bytes.skip(0, "-") } else { 0 }
    '.' => if text.starts_with("..") { text.bytes.skip(0, ".") } else { 0 }
    '(' | ')' | '[' | ']' | '<' | '>' | '{' | '}' | '–' | '—' | '…' => first.utf8_size()
    else => if first.is_space() or first.is_unsafe_to_print() { first.utf8_size() } else { 0 }
  }
}

// Whether the text starts with a minus, where a word could begin. That takes a number right after
// it, as in -5, -£5 or -.5. Any other "-" is a hyphen, and so is one that follows a word's closing
// bracket, as in (555)-1234.
fn is_minus(text: Str, follows_word: Bool) -> Bool {
  amount = after_minus(text) else return false
  if follows_word and text.starts_with("-") { return false }
  number = unicode.split_prefix_where(amount, is_currency_sign).1.trim_prefix(".")
  number.decode_char(0) is some((first, _))
    and unicode.category(first) is :decimal_number | :other_number
}

fn after_minus(text: Str) -> Str? { text.strip_prefix("-") else text.strip_prefix("−") }

fn is_currency_sign(char: Char) -> Bool { unicode.category(char) is :currency_symbol }

// Whether a word may begin or end with this character. The symbols are for C++, C#, £5 and so on.
fn is_word_char(char: Char) -> Bool {
  // Most are these, and Unicode's tables are slow.
  if char is 'a'..='z' | 'A'..='Z' | '0'..='9' { return true }
  if char is '+' | '#' | '&' | '@' | '%' | '°' or is_currency_sign(char) { return true }
  not (char.is_space() or char.is_unsafe_to_print() or unicode.is_punctuation_or_symbol(char))
}
