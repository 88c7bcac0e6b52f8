const machine = "today Jon tells us how they run cooper netties at work"
const fixed = "today John tells us how they run cooper netties at work"
const other = "a wholly different take on the morning's news"

// The outcome of each save after the first version, and then what the words were changed to.
fn after_saves(versions: [Str]) -> Text {
  var history = History.new(versions[0])
  outcomes = versions[1..].map(text => history.record(text, :plain).name)
  "{outcomes.join(" ")}: {history.edits(:plain).map(change => change.to.join(" ")).join(", ")}"
}

expect after_saves([machine, fixed, fixed]) == "edited unchanged: John"
expect after_saves([machine, fixed, machine]) == "edited edited: "
expect after_saves([machine, fixed, machine.replace(" ", "\n")]) == "edited edited: "
expect after_saves([machine, fixed, machine.replace("Jon", "Joan")]) == "edited edited: Joan"

test "a regeneration drops the corrections, and later fixes are measured against it" {
  expect after_saves([machine, fixed, other]) == "edited regenerated: "
  expect after_saves([machine, other, other.replace("take", "look")]) == "regenerated edited: look"
}

test "putting the edited version back undoes a regeneration" {
  expect after_saves([machine, fixed, other, "yet more", fixed])
    == "edited regenerated regenerated restored: John"
}

test "the edited version can be put back after the machine writes its first text again" {
  // It took two saves, each of which kept most of the words.
  half = "today John tells us how they run Kubernetes at home"
  whole = "tonight John shows you why they run Kubernetes at home"
  expect after_saves([machine, half, whole, machine, whole])
    == "edited edited regenerated restored: tonight John shows you why, Kubernetes, home"
}

test "rewrapping a regenerated transcript doesn't lose the edited version" {
  expect after_saves([machine, fixed, other, other + "\n", "yet more", fixed])
    == "edited regenerated edited regenerated restored: John"
}

test "rewrapping or undoing doesn't bring back a replaced version's edits" {
  // The machine's third try has the editor's words, in other lines. The editor only added a word,
  // or it would be taken for their version.
  longer = machine.replace("us", "us all")
  third = longer.replace(" ", "\n")
  expect after_saves([machine, longer, other, third, longer])
    == "edited regenerated regenerated edited: "
  expect after_saves([machine, longer, other, third, third.replace("work", "home"), longer])
    == "edited regenerated regenerated edited edited: "
}

test "the edited version can be put back in other lines" {
  expect after_saves([machine, fixed, other, fixed.replace(" ", "\n")])
    == "edited regenerated restored_and_edited: John"
}

expect after_saves([machine, "", fixed]) == "emptied edited: John"

test "a transcript that's still growing isn't being edited" {
  expect after_saves(["", "today Jon tells us how they", machine, fixed])
    == "extended extended edited: John"
  expect after_saves([machine, fixed, fixed + " bye"]) == "edited edited: John, bye"
}

test "a machine that's still listening may wrap its earlier words afresh" {
  expect after_saves([machine, machine.replace(" ", "\n") + " and home"]) == "extended: "
}

table Name | text: Str {
  jon      | "Jon"
  john     | "John"
  joan     | "Joan"
}

data Version { first: Name, second: Name, is_wrapped: Bool }

fn Version.text(self) -> Text {
  text = "here is {@first.text} and over there is {@second.text} again"
  if @is_wrapped { text.replace(" ", "\n[0:01] ") } else { text }
}

test "only the first and last versions matter" (first: Version, saves: List<Version>) {
  var history = History.new(first.text())
  for version in saves { _ = history.record(version.text(), :plain) }

  last = saves.last() else first
  var expected = Set<Change>()
  for (from, to) in [(first.first, last.first), (first.second, last.second)] {
    if from != to { expected.add(Change { from: [from.name], to: [to.text] }) }
  }

  expect history.edits(:plain) == expected
}

test "adjusting times that are written in seconds isn't an edit" {
  versions = ["[0.00s -> 5.00s] {machine}", "[0.50s -> 5.50s] {machine}"]
  expect after_saves(versions.map(text => text[..])) == "edited: "
}

// Whether one text has edits when it's saved over the other.
fn is_an_edit(before: Str, after: Str, format: Format = :plain) -> Bool {
  not Draft { original: before, latest: after }.edits(format).is_empty()
}

test "moving a subtitle's line break isn't an edit" {
  cue = "1\n00:00:01,000 --> 00:00:04,000\n"
  expect not is_an_edit(
    cue + `Today we talk\Nabout the weather and the rest of it.`,
    cue + `Today we talk about the weather\Nand the rest of it.`,
    each(Format.srt, :vtt),
  )
}

test "a subtitle whose lines end in CR alone has words to fix" {
  cue = "1\r00:00:01,000 --> 00:00:04,000\r"
  expect is_an_edit("{cue}{machine}\r", "{cue}{fixed}\r", each(Format.srt, :vtt))
}

test "adjusting times such as 1m02s or [62.5] isn't an edit" {
  (before, after) = each(("[1m02s]", "[1m03s]"), ("1h01m02s", "1h01m03s"), ("[62.5]", "[63.0]"))
  expect not is_an_edit("{before} {machine}", "{after} {machine}")
}

test "wrapping 9:00-ish at its hyphen isn't an edit" {
  expect not is_an_edit(
    "We start at 9:00-ish with the team",
    "We start at 9:00-\nish with the team",
  )
}

test "overwritten work comes back when it's saved again with one more fix" {
  more = fixed.replace("cooper netties", "Kubernetes")
  expect after_saves([machine, fixed, each("today", "today John", other), more])
    .ends_with(": John, Kubernetes")
}

// A transcript with 30 places to fix, of which those in `first..end` are fixed.
fn with_fixes(first: Int, end: Int) -> Text {
  List
    .filled_by(30, at => "w{at} {if first <= at < end { "Fix" } else { "bad" }}{at} x{at}")
    .join(" ")
}

type Accident = cut_short(words: Kept) | overwritten | overwritten_and_rewrapped
type Kept = Int where 0 <= it < 45  // That's under half.
type Accidents = List<Accident> where 1 <= it.size <= 3
type Few = Int where 1 <= it <= 9

fn History.suffer(edit self, accident: Accident) {
  match accident {
    :cut_short(kept) => _ = @record(with_fixes(0, 0).words().list()[..kept].join(" "), :plain)
    :overwritten => _ = @record(other, :plain)
    :overwritten_and_rewrapped => for text in [other, "\n{other}"] { _ = @record(text, :plain) }
  }
}

test "an accident costs an editor none of their fixes" (
  had: Few,
  accidents: Accidents,
  added: Few,
) {
  var history = History.new(with_fixes(0, 0))
  _ = history.record(with_fixes(30 - had, 30), :plain)
  for accident in accidents {
    history.suffer(accident)

    // A stub that's cut a little shorter is an edited version too, and only the last one is kept.
    if not history.edits(:plain).is_empty() and history.replaced is not none { break }
  }

  _ = history.record(with_fixes(30 - had - added, 30), :plain)
  expect history.edits(:plain).map(change => change.to.join(" "))
    == List.filled_by(had + added, at => "Fix{30 - had - added + at}")
}

test "a save that's far from the overwritten work, or has none of its fixes, is the machine's" {
  // The rest of a long transcript keeps ten changes under the thresholds for a regeneration.
  rest = List.filled_by(200, at => " more{at}").join("")
  (first, edited) = (with_fixes(0, 0) + rest, with_fixes(0, 2) + rest)
  for (last, has_fixes) in [
    (with_fixes(0, 11) + rest, true),
    (with_fixes(0, 12) + rest, false),
    (with_fixes(1, 3) + rest, true),
    (with_fixes(2, 3) + rest, false),
    (with_fixes(0, 2), false),
  ] {
    expect after_saves([first, edited, other, last]).contains("Fix") == has_fixes
  }
}

test "an insertion isn't a fix that brings overwritten work back" {
  longer = machine.replace("us", "us all")
  expect after_saves([machine, longer, other, longer.replace("Jon", "John")])
    == "edited regenerated regenerated: "
}

// Whether the transcript is signed off after these saves. "sign" and "reopen" stand for commands.
fn is_signed_off_after(steps: [Str]) -> Bool {
  var history = History.new(machine)
  for step in steps {
    match step {
      "sign" => history.mark(:sign_off)
      "reopen" => history.mark(:reopen)
      else => _ = history.record(step, :plain)
    }
  }

  history.is_signed_off
}

test "a sign-off lasts through edits, undoing, rewrapping and an empty save" {
  expect is_signed_off_after(["sign", fixed, "", fixed.replace(" ", "\n"), fixed + " bye", machine])
}

test "a regeneration ends a sign-off, and so does the machine adding words" {
  expect not is_signed_off_after([each(machine, fixed), "sign", other])
  expect not is_signed_off_after(["sign", machine + " and then some"])
}

test "a sign-off comes back with overwritten work, unless it was reopened" {
  (work, returned) = each(
    (fixed, fixed),
    (fixed, "today John tells us how they run Kubernetes at work"),
    (machine, "today Jon tells us\nhow they run cooper netties at work"),
  )
  accident = each(other, "today")
  expect is_signed_off_after([work, "sign", accident, returned])
  expect not is_signed_off_after([work, "sign", accident, "reopen", returned])
}

test "work that comes back doesn't get the sign-off of what overwrote it" {
  expect not is_signed_off_after([fixed, other, "sign", fixed])
  expect is_signed_off_after([fixed, other, "sign", fixed, other])
}

test "the machine's words don't bring back the sign-off of an edited version" {
  expect not is_signed_off_after([fixed, "sign", other, machine])
}

table Save | text: Str {
  first    | machine
  edited   | fixed
  longer   | "today Jon tells us how they run cooper netties at work and home"
  rerun    | other
  refixed  | "a wholly different look on the morning's news"
  stub     | "today"
}

test "signing off and reopening change no edit, then or later" (steps: List<(Save, Mark?)>) {
  var plain = History.new(machine), marked = History.new(machine)
  for (save, mark) in steps {
    if mark is some(it) { marked.mark(it) }
    expect marked.record(save.text, :plain) == plain.record(save.text, :plain)
    expect marked.draft == plain.draft
  }
}

test "a working copy keeps a sign-off only if it began with the same machine's words" {
  var history = History.new(machine)
  _ = history.record(fixed, :plain)
  var working = history.for_copy(:plain, fixed, :plain)
  _ = working.record(fixed.replace("work", "home"), :plain)

  (is_signed_first, is_overwritten) = (each(false, true), each(false, true))
  if is_signed_first { history.mark(:sign_off) }
  if is_overwritten { _ = history.record(other, :plain) }
  if not is_signed_first { history.mark(:sign_off) }
  history.absorb(working.draft, :plain, is_same_episode: true)
  expect history.is_signed_off == (is_signed_first or not is_overwritten)
}

// These have all that a cut can fall inside: words, times, cue numbers, tags, notes and line ends.
table Upload | format: Format | text: Str {
  plain      | :plain         | "[0:01] Zoë: a well-known -£5 fee... [62.5] at 9:00-ish, or 1m02s so.\n"
  srt        | :srt           | "1\r\n0:01 --> 0:02\r\n<i>Hi</i> R&amp;D\r\n\r\n12\r\n0:02 --> 0:03\r\nso\\Non\r\n"
  vtt        | :vtt           | "WEBVTT\n\n0:01 --> 0:02\n<v Bo Li>Hi all\n\nNOTE a\n\nb\n0:02 --> 0:03\nso on\n"
}

// The second cut may come sooner than the first, as when the upload is started again.
test "wherever an upload is cut, once or twice, all of its words end up the machine's" {
  upload = each(Upload.all)
  (text, format) = (upload.text, upload.format)
  first = text.first_bytes(each(0..text.size))
  for size in 0..=text.size {
    var history = History.new(first)
    for version in [text.first_bytes(size), text] { _ = history.record(version, format) }
    expect history.draft.latest == text
    expect history.draft.heard(format) == spoken_in(text, format)
  }
}

test "an editor's change to the last word is a fix, unless it only lengthens the file's very end" {
  expect after_saves([machine + "\n", machine + "shops\n"]) == "edited: workshops"
  expect after_saves([machine, fixed, fixed + "shops"]) == "edited edited: John, workshops"
  expect after_saves([machine, machine + "shops"]) == "extended: "
}

test "completing a word ends a sign-off, but adding only punctuation or layout doesn't" {
  expect not is_signed_off_after(["sign", machine + "shops"])
  expect is_signed_off_after(["sign", machine + ".\n[0:09]\n"])
}
