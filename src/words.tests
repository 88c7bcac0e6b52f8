fn spoken(text: Str, format: Format = :plain) -> Text {
  parse(text, format).words.map(word => word.text).join("|")
}

test "SRT has its words in cues" {
  text =
    "\u{feff}1\r\n00:00:01,000 --> 00:00:02,5\r\n\{\\an8}<i>Back</i> at 10:30, in\r\n1999\r\n\r\n"
      + "2\r\n00:01:00,000 --> 01:00:00,000\r\nor\r\n\r\nso.\r\n3\r\n1:00:00 --> 1:00:01\r\n- Yes"
  expect spoken(text, :srt) == "Back|at|10:30|in|1999|or|so|Yes"
  expect parse(text, :srt).times == [1000, 2500, 60_000, 3_600_000, 3_600_000, 3_601_000]
}

test "WebVTT's header, notes, cue names and settings aren't speech" {
  text = "WEBVTT Episode 1\n\nNOTE check this\nlater\n\nintro\n00:01.000 --> 00:02.000 line:0\n"
    + "<v Ann Lee>Hello <00:01.500>there, 1 < 2\n\nNOTE done\n"
  expect spoken(text, :vtt) == "Hello|there|1|2"
}

test "a WebVTT cue may start with a line that's only a space, as YouTube's do" {
  text = "WEBVTT\n\n00:00.000 --> 00:02.000 align:start\n \nhello<00:00.480><c> Jon</c>\n"
  expect spoken(text, :vtt) == "hello|Jon"
}

test "plain text may have timestamps anywhere" {
  text = "[00:01]Hi Ann (0:02): 00:03.5 yes\n[00:04.000 --> 00:05.000] no 0:06-0:07"
  expect spoken(text) == "Hi|Ann|yes|no"
  expect parse(text, :plain).times == [1000, 2000, 3500, 4000, 5000, 6000, 7000]
}

expect spoken(`"Well," she said--twice... (really)—no?`) == "Well|she|said|twice|really|no"
expect spoken("C++, C#, AT&T, Node.js and .NET.") == "C++|C#|AT&T|Node.js|and|.NET"
expect spoken("it’s Zoe\u{308}\u{a0}here") == "it's|Zoë|here"
expect spoken("a well-\nknown cut-") == "a|well-known|cut-"
expect spoken("") == ""

test "a line may be wrapped after any hyphen in a word" {
  word = each("U.S.-based", "rock-'n'-roll", "C++-style", "mid-’90s", "10-20", "Yahoo!-owned")
  expect spoken("a {word.replace("-", "-\n")} thing") == spoken("a {word} thing")
}

test "a tag may be wrapped, but a stray < hides no speech" {
  expect spoken("0:01 --> 0:02\n<font\ncolor=\"red\">Hi</font>", :srt) == "Hi"
  expect spoken("0:01 --> 0:02\n<5 people >> Ann <b", :srt) == "5|people|Ann|b"
  for (size, count) in [(98, 1), (99, 101)] {
    expect parse("0:01 --> 0:02\n<vv{" a".repeat(size)}> Hi", :srt).words.size == count
  }
}

test "a tag inside a word doesn't split it" {
  text = "0:01 --> 0:02\nthe <i>Times</i>'s view of a <b>Sky</b>-owned firm"
  expect spoken(text, each(Format.srt, :vtt)) == "the|Times's|view|of|a|Sky-owned|firm"
}

test "a character reference is read as its character" {
  text = "0:01 --> 0:02\n&gt;&gt; AT&amp;T, Ben &amp; Jerry and Dr&nbsp;Who&#39;s &nothing;"
  expect spoken(text, each(Format.srt, :vtt)) == "AT&T|Ben|&|Jerry|and|Dr|Who's|&nothing"
}

test "cues that were shifted to before the start are still cues" {
  text = "1\n-00:00:03,000 --> -00:00:01,000\nHi\n\n2\n-00:00:01,000 --> 00:00:01,000\nthere\n"
  expect spoken(text, each(Format.srt, :vtt)) == "Hi|there"
  expect parse(text, :srt).times == [-3000, -1000, -1000, 1000]
}

test "a word knows where it is, and whether it starts a sentence" {
  speech = parse("Olé, “Zoë”.\n  [0:01] Ann: so on", :plain)
  expect speech.positions.map(start => (start.line, start.column))
    == [(1, 1), (1, 7), (2, 10), (2, 15), (2, 18)]
  expect speech.words.map(word => word.starts_sentence) == [true, false, true, true, false]
}

test "a word's column counts the markup before it" {
  speech = parse("0:01 --> 0:02\n&quot;<i>Zoë</i>'s&nbsp;&Eacute;t<b>é<br>so", :vtt)
  expect speech.words.map(word => word.text) == ["Zoë's", "Été", "so"]
  expect speech.positions.map(start => start.column) == [10, 25, 42]
}

test "a word that runs on from a numbered reference is where it's said to be" {
  (reference, column) = each(("&#9", 4), ("&#32", 5), ("&#x20", 6))
  speech = parse("0:01 --> 0:02\n{reference}jon; left", each(Format.srt, :vtt))
  expect speech.words.map(word => word.text) == ["jon", "left"]
  expect speech.positions.map(start => start.column) == [column, column + 5]
  expect_true_positions("0:01 --> 0:02\n&#9a;&gt;&#90;o&euml;", :vtt)
}

table Token | text: Str {
  word      | "word"
  name      | "Zoë,"
  number    | "42"
  cut_off   | "so-"
  dash      | "--"
  quoted    | `"Stop."`
  tag_start | "<v"
  tag_end   | "Ann>"
  less      | "<3"
  speaker   | ">>"
  styled    | "<i>Jaws</i>'s"
  escaped   | "&gt;&#90;o&euml;&nbsp;R&amp;D"
}

type Gap = space | line | indent | cue(start: u16)

fn Gap.text(self) -> Text {
  match self {
    :space => " "
    :line => "\r\n"
    :indent => " \n\t "
    :cue(start) => "\n\n{start}\n00:00:{start}.000 --> 00:00:{start}.500\n"
  }
}

test "wrapping and timing don't change the words" (drawn: List<(Token, Gap)>, format: Format) {
  cue = "\n\n7\n00:00:00.000 --> 00:00:01.000\n"
  var wrapped = copy cue
  for (token, gap) in drawn {
    wrapped.add(token.text)
    wrapped.add(gap.text())
  }

  one_line = cue + drawn.map(((token, _)) => token.text).join(" ")
  expect spoken(wrapped, format) == spoken(one_line, format)
}

// The ways that transcription tools write a line's times in a .txt file.
type Notation =
  | minutes
  | whisper
  | unspaced
  | seconds
  | youtube
  | frames
  | drop_frames
  | premiere
  | units
  | units_range
  | decimal
  | unspaced_decimal
  | padded_decimal

fn Notation.text(self, start: Int, end: Int) -> Text {
  (from, to) = (start.zero_pad(2), end.zero_pad(2))
  match self {
    :minutes => "(1:{from}) "
    :whisper => "[00:{from}.000 --> 00:{to}.500] "
    :unspaced => "[00:{from}.000]"
    :seconds => "[{start}.00s -> {end}.5s] "
    :youtube => "0:00:{from}.000,0:00:{to}.500\n"
    :frames => "00:00:{from}:12 - 00:00:{to}:03\n"
    :drop_frames => "[00:00:{from};12] "
    :premiere => "00;00;{from};12 - 00;00;{to};03\n"
    :units => "[{start}m{to}s] "
    :units_range => "1h{from}m02s-1h{to}m02.5s: "
    :decimal => "[{start}.{end}] "
    :unspaced_decimal => "[{start - 9}.5]"
    :padded_decimal => "[  {start}.50 ]\n"
  }
}

test "a line's times are never words, and its words are never times" (times: List<(u8, u8)>) {
  notation = each(Notation.all)
  speech = "1990s 30s 2.5 1,000 1;2 v1.2s 1.250ms 62.5 62s 5m 2h30m 3ms m2s"
  text = times.map(((start, end)) => notation.text(start, end) + speech).join("\n")
  expect spoken(text) == times.map(_ => speech.replace(" ", "|")).join("|")
  expect parse(text, :plain).times.size >= times.size
}

table Style | tag: Str {
  plain     | ""
  italic    | "<i>"
  bold_end  | "</B>"
  class     | "<c.loud>"
  color     | "<font\ncolor=\"red\">"
  karaoke   | "<00:01.500>"
  placement | `{\an8}`
}

// Each character that a viewer may see, and a way to escape it.
table Letter | shown: Str | escaped: Str {
  small      | "a"        | "&#97;"
  accented   | "É"        | "&Eacute;"
  space      | " "        | "&nbsp;"
  apostrophe | "'"        | "&#x27;"
  hyphen     | "-"        | "&#45;"
  stop       | "."        | "&period;"
  ampersand  | "&"        | "&amp;"
  greater    | ">"        | "&gt;"
}

data Styled { style: Style, letter: Letter, is_escaped: Bool }

fn Styled.text(self) -> Text {
  @style.tag + if @is_escaped { @letter.escaped } else { @letter.shown }
}

test "styles and escapes never change the words" (letters: List<Styled>) {
  marked_up = "0:01 --> 0:02\n" + letters.map(it => it.text()).join("")
  shown = letters.map(it => it.letter.shown).join("")
  expect parse(marked_up, each(Format.srt, :vtt)).words == parse(shown, :plain).words
}

// The blocks of a WebVTT file, as its standard gives them. Only an empty line ends one.
type Block = note(lines: List<Line>) | cue(has_name: Bool, lines: List<Line>)
type Line = word | indented_word | space | tab

fn Line.text(self, word: Str) -> Text {
  match self {
    :word => "{word}\n"
    :indented_word => "  {word} \r\n"
    :space => " \n"
    :tab => "\t\r\n"
  }
}

test "a WebVTT file's words are just those of its cues" (blocks: List<Block>) {
  var text = "WEBVTT\n", expected = List<Text>()
  for at, block in blocks {
    match block {
      :note(lines) => text.add("\nNOTE\n" + lines.map(line => line.text("aside")).join(""))
      :cue(has_name, lines) => {
        text.add("\n{if has_name { "name\n" } else { "" }}00:01.000 --> 00:02.000\n")
        for line in lines {
          text.add(line.text("said{at}"))
          if line is :word | :indented_word { expected.push("said{at}") }
        }
      }
    }
  }

  expect spoken(text, :vtt) == expected.join("|")
}

test "any text can be read, and each word is where it's said to be" (text: Text, format: Format) {
  expect_true_positions(text, format)
}

// Random text seldom has a cue, so this puts it in some.
test "each word in a cue is where it's said to be" (
  parts: List<(Text, Token, Gap)>,
  format: Format,
) {
  text = parts.map(((noise, token, gap)) => noise + token.text + gap.text()).join("")
  expect_true_positions("\u{feff}0:00 --> 0:01\n" + text, format)
}

fn expect_true_positions(text: Str, format: Format) {
  with_lf = text.replace("\r\n", "\n").replace("\r", "\n")
  (lines, found) = (with_lf.lines(), tokens.read(text, format))
  speech = parse(text, format)
  expect speech.positions.size == speech.words.size
  for at, word in speech.words {
    start = speech.positions[at]
    chars = lines[start.line - 1].char_list()[start.column - 1..]
    rest = chars.map(char => "{char}").join("")
    expect not rest[0].is_space() and rest[0] is not '<' | '{'

    // A tag inside the word may be wrapped.
    later = found.texts[found.positions.count(token => token.line <= start.line)..]
    speech_from_here = (rest.words().list() + later).join(" ")
    expect standard_form(shown(speech_from_here, format).text).starts_with(word.text.cut('-').0)
  }
}

table Ending | text: Str {
  lf         | "\n"
  cr_lf      | "\r\n"
  cr         | "\r"
}

test "words, positions and times don't depend on how lines end" (drawn: List<(Token, Gap)>) {
  body = drawn.map(((token, gap)) => token.text + gap.text().replace("\r", "")).join("")
  text = "WEBVTT\n\n0:01 --> 0:02\n{body}\nbye\n\nNOTE aside\n"
  format = each(Format.all)
  expect parse(text.replace("\n", each(Ending.all).text), format) == parse(text, format)
}

test "a break inside a subtitle's line is read as a space" (drawn: List<(Token, Bool)>) {
  broken = drawn.map(((token, has_break)) => token.text + if has_break { `\N` } else { " " })
  spaced = drawn.map(((token, _)) => token.text + " ")
  (cue, format) = ("0:01 --> 0:02\n", each(Format.srt, :vtt))
  expect parse(cue + broken.join(""), format).words == parse(cue + spaced.join(""), format).words
  expect_true_positions(cue + broken.join(""), format)
}

test "a number is only a time if it has a point, and is alone in square brackets in a .txt file" {
  expect spoken("[62] (62.5) [62.5 km] [at 62.5] [1.2.3] [.] [62.5")
    == "62|62.5|62.5|km|at|62.5|1.2.3|62.5"
  expect spoken("0:01 --> 0:02\n[62.5] 1m02s", :srt) == "62.5|1m02s"
  expect parse("[62.5] a 1m02s b 1h01m02s", :plain).times == [62_500, 62_000, 3_662_000]
}

table Part | text: Str {
  clock    | "9:00"
  units    | "1m02s"
  suffix   | "ish"
  word     | "pre"
  name     | "U.S."
  number   | "10"
}

// A wrapped line may be given a timestamp, or be joined up again with a space.
table Wrap  | text: Str {
  unwrapped | ""
  line      | "\n"
  space     | " "
  timed     | "\n0:07 "
  unspaced  | "\n[7.5]"
}

test "no way of wrapping at hyphens changes the words" (first: Part, rest: List<(Wrap, Part)>) {
  whole = rest.map(((_, part)) => "-" + part.text).join("")
  wrapped = rest.map(((wrap, part)) => "-" + wrap.text + part.text).join("")
  expect spoken("at {first.text}{wrapped} sharp") == spoken("at {first.text}{whole} sharp")
}

test "9:00-ish is a word, but a timestamp that ends in a hyphen isn't half of one" {
  speech = parse("0:01- Start at 9:00-\nish.\n0:05- or 9:00-\n10:00 today", :plain)
  expect speech.words.map(word => word.text) == ["Start", "at", "9:00-ish", "or", "today"]
  expect speech.positions[2] == Position { line: 1, column: 16 }
}

// What may come just before a sentence's mark. Some have marks inside, which end nothing.
table Lead   | text: Str {
  word       | "well"
  quoted     | `"well"`
  round      | "(really)"
  square     | "[SPEAKER_00]"
  space      | "Vraiment "
  hard_space | "Vraiment\u{202f}"
  line       | "well\n "
  clock      | "10:30"
  fraction   | "00:01:02.500"
  comma      | "00:01:02,500"
  range      | "1:02-1:07.250"
  units      | "62.5s"
  in_round   | "(00:12)"
  in_square  | "[62.5]"
}

test "a word starts a sentence just if a mark comes between it and the word before" {
  (lead, mark) = (each(Lead.all), each("", ",", ";", ".", "...", "…", "!", "?", ":", "?!"))
  for gap in [" ", "\n", ") ", "” ", " “", " (", "“"] {
    // With no space or bracket, a mark after a word or a time is inside a word.
    if gap == "“" and lead is not :round | :square | :space | :in_round | :in_square { continue }
    for format in Format.all {
      text = "0:01 --> 0:02\nso {lead.text}{mark}{gap}next one"
      found = parse(text, format).words.last_items(2)
      expect found[0] == Word { text: "next", starts_sentence: not ["", ",", ";"].has(mark) }
      expect not found[1].starts_sentence
    }
  }
}

test "the dot that starts a word ends no sentence" {
  expect parse(`we use .NET, ".NET" and (.5) now`, :plain).words.count(it => it.starts_sentence)
    == 1
}

// What may be around an amount without being part of it.
table Setting | opening: Str | closing: Str {
  bare        | ""           | ""
  stopped     | ""           | "."
  quoted      | `"`          | `",`
  curly       | "“‘"         | "’”"
  bracketed   | "("          | ")"
  dashed      | "— "         | " - "
  unspaced    | "so—"        | "--"
}

test "an amount is read as it was typed, whatever is around it" {
  (setting, format) = (each(Setting.all), each(Format.all))
  ranges = unicode.category_ranges("Sc") else panic("Unicode has currency signs")
  var signs: List<Text> = [""]
  for at in 0..ranges.size by 2 {
    for code in ranges[at]..=ranges[at + 1] {
      signs.push("{Char.of(u32(code)) else panic("it's a character")}")
    }
  }

  for sign in signs {
    for minus in ["", "-", "−"] {
      for amount in ["{sign}5", "1,000.5{sign}", "{sign}5-10", "90°"] {
        speech =
          parse("0:01 --> 0:02\n{setting.opening}{minus}{amount}{setting.closing} now", format)
        at = speech.words.size - 2
        expect speech.words[at].text == minus + amount
        expect speech.positions[at]
          == Position { line: 2, column: setting.opening.char_count() + 1 }
      }
    }
  }
}

test "a dash that doesn't start a number is no part of one" {
  expect spoken(
    `wait--5 or - 5, –5, —5, -"5", -\n5, -so, -£ and 10-20 (555)-1234`.replace(`\n`, "\n")
  ) == "wait|5|or|5|5|5|5|5|so|£|and|10-20|555|1234"
}

test "a time with a minus is still a time, and a number after a time may have one" {
  expect spoken("-0:05 a −0:06 b -1:02-1:07 c [-5.5] d -62.5s e -9:00-ish") == "a|b|c|d|e|9:00-ish"
  expect spoken("a [0:01]-5 (0:02)-.5 [3.5]-$.50 0:04 -6") == "a|-5|-.5|-$.50|-6"
}
