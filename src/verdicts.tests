const their = Change { from: ["there"], to: ["their"] }

test "a transcript is against a correction that it leaves more often than it makes" {
  for (made, left, stance) in [(0, 0, ""), (0, 1, "-"), (1, 0, "+"), (1, 1, "+"), (1, 2, "-")] {
    found = stances([Places { correction: their, made, left }])
    expect "+".repeat(found.favored.size) + "-".repeat(found.opposed.size) == stance
  }
}

// Each letter is a transcript, and names its episode.
fn verdict(favoring: Str, opposing: Str) -> Verdict {
  lesson = Lesson { correction: their, episodes: Set.of(["x", "y"]) }
  judge([lesson], ballots(favoring), ballots(opposing), "news")[0]
}

fn ballots(episodes: Str) -> List<Ballot> {
  episodes.char_list().map(it => Ballot { show: "news", episode: "{it}", corrections: [their] })
}

test "an episode counts once, and is for a correction if any of its transcripts is" {
  found = verdict("aab", "bccd")
  expect found.in_favor == Set.of(["a", "b"]) and found.against == Set.of(["c", "d"])
}

test "a correction is withheld once enough are against it, and more than are for it" {
  expect verdict("", "ab").is_withheld(2) and verdict("a", "bc").is_withheld(2)
  expect not verdict("", "a").is_withheld(2) and not verdict("ab", "cd").is_withheld(2)
}
