fn lesson(from: Str, to: Str, count: Size = 3) -> Lesson {
  correction = Change { from: from.words().map(w => copy w), to: to.words().map(w => copy w) }

  Lesson { correction, episodes: Set.of(List.filled_by(count, number => "{number}")) }
}

fn suggested(transcript: Str, lessons: [Lesson], format: Format = :plain) -> List<Text> {
  file_text(transcript, format, lessons, withheld: Set(), typed: Set())
    .lines()[1..]
    .map(line => copy line)
}

test "the file names the version that it's for" {
  expect file_text("abc", :plain, [], withheld: Set(), typed: Set()) == """
    # Suggestions for the version with SHA-256 ba7816bf8f01cfea414140de5dae2223b00361a396177a9cb410ff61f20015ad
    # There are none yet.

    """
}

test "a phrase is found across lines and cues, whatever its capitals" {
  transcript = "1\n0:01 --> 0:02\nOlé, Cooper\n\n2\n0:02 --> 0:03\nnetties. cooper netties, cooper"
  expect suggested(transcript, [lesson("cooper netties", "Kubernetes")], :srt) == [
    `3:6: "Cooper netties" -> "Kubernetes" (3 episodes)`,
    `7:10: "cooper netties" -> "Kubernetes" (3 episodes)`,
  ]
}

test "rival corrections are all listed, with the most votes first" {
  expect suggested("Jon", [lesson("jon", "Joan", 1), lesson("jon", "John", 4)])
    == [`1:1: "Jon" -> "John" (4 episodes)`, `1:1: "Jon" -> "Joan" (1 episode)`]
}

test "a sentence starts with the capital spelling, and rivals still sort by their usual ones" {
  joined = Lesson { ..lesson("jon", "john"), capital: lesson("jon", "John").correction }
  expect suggested("jon or Jon", [joined, lesson("jon", "Juan")]) == [
    `1:1: "jon" -> "Juan" (3 episodes)`,
    `1:1: "jon" -> "John" (3 episodes)`,
    `1:8: "Jon" -> "Juan" (3 episodes)`,
    `1:8: "Jon" -> "john" (3 episodes)`,
  ]
}

test "only whole words match" {
  expect suggested("Jonathan", [lesson("jon", "John")]) == ["# There are none yet."]
}

test "text that's already right is left alone" {
  expect suggested("GitHub or github", [lesson("github", "GitHub")])
    == [`1:11: "github" -> "GitHub" (3 episodes)`]
  expect suggested("Dr Who and who", [lesson("who", "Dr Who")])
    == [`1:12: "who" -> "Dr Who" (3 episodes)`]
}

test "a place that has either spelling is left alone" {
  fix = each("the Times", "The Times")
  expect suggested("The Times, the Times, times", [lesson("times", fix)])
    == ["1:23: \"times\" -> \"{fix}\" (3 episodes)"]
}

// The places that are suggested once an editor has turned the machine's version into the latest.
fn places_after(machine: Str, latest: Str) -> List<Text> {
  typed = changes.compare(words.spoken_in(machine, :plain), words.spoken_in(latest, :plain)).typed
  lessons = [lesson("there", "their"), lesson("cooper netties", "Kubernetes")]
  lines = file_text(latest, :plain, lessons, Set(), Set.of(typed)).lines().map(line => copy line)
  lines.filter_map(line => if line.starts_with("#") { none } else { copy line.cut(' ').0 })
}

test "no suggestion covers a word that an editor changed or added" {
  expect places_after("go they're and stay there", "go there and stay there") == ["1:19:"]
  expect places_after("go and stay there", "go there and stay there") == ["1:19:"]
  expect places_after("on copper netties", "on cooper netties") == []
  expect places_after("on cooper nettles", "on cooper netties") == []
}

test "a deletion, a new sentence or a fix nearby hides no suggestion" {
  expect places_after("on cooper um netties", "on cooper netties") == ["1:4:"]
  expect places_after("go there it is", "go. There it is") == ["1:5:"]
  expect places_after("Jon there Jon", "John there John") == ["1:6:"]
}

table Sound | text: Str {
  jon       | "Jon"
  john      | "John"
  other     | "é"
  line      | "\n"
}

test "every place is listed once, at its line and column" (sounds: List<Sound>) {
  transcript = sounds.map(sound => sound.text).join(" ")
  var expected = List<Text>()
  for row, line in transcript.lines() {
    chars = line.char_list()
    for at in 0..chars.size {
      if chars[at..].first_items(3) == ['J', 'o', 'n'] {
        expected.push("{row + 1}:{at + 1}: \"Jon\" -> \"John\" (3 episodes)")
      }
    }
  }

  if expected.is_empty() { expected.push("# There are none yet.") }
  expect suggested(transcript, [lesson("jon", "John")]) == expected
}
