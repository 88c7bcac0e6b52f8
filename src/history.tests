const machine = "today Jon tells us how they run cooper netties at work"
const fixed = "today John tells us how they run cooper netties at work"
const other = "a wholly different take on the morning's news"

// The outcome of each save after the first version, and then what the words were changed to.
fn after_saves(versions: [Str]) -> Text {
  var history = History.new(versions[0])
  outcomes = versions[1..].map(text => history.record(text, :plain).name)
  "{outcomes.join(" ")}: {history.edits(:plain).map(change => change.to.join(" ")).join(", ")}"
}

expect after_saves([machine, fixed, fixed]) == "edited unchanged: John"
expect after_saves([machine, fixed, machine]) == "edited edited: "
expect after_saves([machine, fixed, machine.replace(" ", "\n")]) == "edited edited: "
expect after_saves([machine, fixed, machine.replace("Jon", "Joan")]) == "edited edited: Joan"

test "a regeneration drops the corrections, and later fixes are measured against it" {
  expect after_saves([machine, fixed, other]) == "edited regenerated: "
  expect after_saves([machine, other, other.replace("take", "look")]) == "regenerated edited: look"
}

test "putting the edited version back undoes a regeneration" {
  expect after_saves([machine, fixed, other, "yet more", fixed])
    == "edited regenerated regenerated restored: John"
}

test "the edited version can be put back after the machine writes its first text again" {
  // It took two saves, each of which kept most of the words.
  half = "today John tells us how they run Kubernetes at home"
  whole = "tonight John shows you why they run Kubernetes at home"
  expect after_saves([machine, half, whole, machine, whole])
    == "edited edited regenerated restored: tonight John shows you why, Kubernetes, home"
}

test "rewrapping a regenerated transcript doesn't lose the edited version" {
  expect after_saves([machine, fixed, other, other + "\n", "yet more", fixed])
    == "edited regenerated edited regenerated restored: John"
}

test "rewrapping or undoing doesn't bring back a replaced version's corrections" {
  // The machine's third try has the editor's words, in other lines.
  third = fixed.replace(" ", "\n")
  expect after_saves([machine, fixed, other, third, fixed])
    == "edited regenerated regenerated edited: "
  expect after_saves([machine, fixed, other, third, third.replace("work", "home"), fixed])
    == "edited regenerated regenerated edited edited: "
}

expect after_saves([machine, "", fixed]) == "emptied edited: John"

test "a transcript that's still growing isn't being edited" {
  expect after_saves(["", "today Jon tells us how they", machine, fixed])
    == "extended extended edited: John"
  expect after_saves([machine, fixed, fixed + " bye"]) == "edited edited: John, bye"
}

table Name | text: Str {
  jon      | "Jon"
  john     | "John"
  joan     | "Joan"
}

data Version { first: Name, second: Name, is_wrapped: Bool }

fn Version.text(self) -> Text {
  text = "here is {@first.text} and over there is {@second.text} again"
  if @is_wrapped { text.replace(" ", "\n[0:01] ") } else { text }
}

test "only the first and last versions matter" (first: Version, saves: List<Version>) {
  var history = History.new(first.text())
  for version in saves { _ = history.record(version.text(), :plain) }

  last = saves.last() else first
  var expected = Set<Change>()
  for (from, to) in [(first.first, last.first), (first.second, last.second)] {
    if from != to { expected.add(Change { from: [from.name], to: [to.text] }) }
  }

  expect history.edits(:plain) == expected
}

test "adjusting times that are written in seconds isn't an edit" {
  versions = ["[0.00s -> 5.00s] {machine}", "[0.50s -> 5.50s] {machine}"]
  expect after_saves(versions.map(text => text[..])) == "edited: "
}

// Whether one text has edits when it's saved over the other.
fn is_an_edit(before: Str, after: Str, format: Format = :plain) -> Bool {
  not Draft { original: before, latest: after }.edits(format).is_empty()
}

test "moving a subtitle's line break isn't an edit" {
  cue = "1\n00:00:01,000 --> 00:00:04,000\n"
  expect not is_an_edit(
    cue + `Today we talk\Nabout the weather and the rest of it.`,
    cue + `Today we talk about the weather\Nand the rest of it.`,
    each(Format.srt, :vtt),
  )
}

test "a subtitle whose lines end in CR alone has words to fix" {
  cue = "1\r00:00:01,000 --> 00:00:04,000\r"
  expect is_an_edit("{cue}{machine}\r", "{cue}{fixed}\r", each(Format.srt, :vtt))
}

test "adjusting times such as 1m02s or [62.5] isn't an edit" {
  (before, after) = each(("[1m02s]", "[1m03s]"), ("1h01m02s", "1h01m03s"), ("[62.5]", "[63.0]"))
  expect not is_an_edit("{before} {machine}", "{after} {machine}")
}

test "wrapping 9:00-ish at its hyphen isn't an edit" {
  expect not is_an_edit(
    "We start at 9:00-ish with the team",
    "We start at 9:00-\nish with the team",
  )
}

test "overwritten work comes back when it's saved again with one more fix" {
  more = fixed.replace("cooper netties", "Kubernetes")
  expect after_saves([machine, fixed, each("today", "today John", other), more])
    .ends_with(": John, Kubernetes")
}
