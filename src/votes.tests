fn fix(to: Str) -> Change { Change { from: ["jon"], to: [to] } }

fn ballot(show: Str, episode: Str, names: [Str]) -> Ballot {
  Ballot { show, episode, corrections: names.map(name => fix(name)) }
}

fn learned(ballots: [Ballot], min_votes: Int) -> List<Text> {
  lessons(ballots, "news", min_votes).map(lesson => "{lesson.correction.to[0]} {lesson.votes()}")
}

test "a correction needs enough episodes" {
  ballots = [ballot("news", "1", ["John", "Joan"]), ballot("news", "2", ["John"])]
  expect learned(ballots, 1) == ["John 2", "Joan 1"]
  expect learned(ballots, 2) == ["John 2"]
  expect learned(ballots, 3).is_empty() and learned([], 1).is_empty()
}

test "an episode has one vote, however many transcripts it has" {
  ballots = [ballot("news", "1", ["John", "John"]), ballot("news", "1", ["John"])]
  expect learned(ballots, 1) == ["John 1"]
}

test "other shows have no vote" {
  ballots = [ballot("news", "1", ["John"]), ballot("sport", "2", ["John", "Joan"])]
  expect learned(ballots, 1) == ["John 1"]
}
