fn fix(to: Str) -> Change { Change { from: ["jon"], to: [to] } }

fn ballot(show: Str, episode: Str, names: [Str]) -> Ballot {
  Ballot { show, episode, corrections: names.map(name => fix(name)) }
}

fn learned(ballots: [Ballot], min_votes: Int) -> List<Text> {
  lessons(ballots, "news", min_votes).map(lesson => "{lesson.correction.to[0]} {lesson.votes()}")
}

test "a correction needs enough episodes" {
  ballots = [ballot("news", "1", ["John", "Joan"]), ballot("news", "2", ["John"])]
  expect learned(ballots, 1) == ["John 2", "Joan 1"]
  expect learned(ballots, 2) == ["John 2"]
  expect learned(ballots, 3).is_empty() and learned([], 1).is_empty()
}

test "an episode has one vote, however many transcripts it has" {
  ballots = [ballot("news", "1", ["John", "John"]), ballot("news", "1", ["John"])]
  expect learned(ballots, 1) == ["John 1"]
}

test "other shows have no vote" {
  ballots = [ballot("news", "1", ["John"]), ballot("sport", "2", ["John", "Joan"])]
  expect learned(ballots, 1) == ["John 1"]
}

test "two spellings count together, under the one with more votes, or else the small one" {
  ballots = [
    ballot("news", "1", ["John"]),
    ballot("news", "2", ["john"]),
    ballot("news", "3", ["John"]),
  ]
  expect learned(ballots, 3) == ["John 3"] and learned(ballots, 1) == ["John 3"]
  expect learned(ballots[..2], 2) == ["john 2"] and learned(ballots[1..], 1) == ["john 2"]
}

test "an episode that has both spellings has one vote, and counts for each" {
  both = ballot("news", "1", ["John", "john"])
  expect learned([both], 1) == ["john 1"] and learned([both], 2).is_empty()
  expect learned([both, ballot("news", "2", ["John"])], 1) == ["John 2"]
}

test "another show's spelling isn't learned" {
  ballots = [ballot("news", "1", ["john"]), ballot("sport", "2", ["John"])]
  expect lessons(ballots, "news", 1)
    == [Lesson { correction: fix("john"), episodes: Set.of(["1"]) }]
}
