// Counts the episodes that made each correction, and decides which corrections a show has learned.
import ./changes { Change }

// The corrections in one transcript. An episode may have several transcripts, in different formats.
pub data Ballot { show: Text, episode: Text, corrections: List<Change> }

// A correction that has enough votes.
pub data Lesson {
  correction: Change,       // In its usual spelling.
  episodes: Set<Text>,      // It has one vote from each of these, whichever spellings they used.
  capital: Change? = none,  // Its capital spelling, if that has votes and isn't the usual one.
}

pub fn Lesson.votes(self) -> Size { @episodes.size }

pub spec fn has_made(ballots: [Ballot], show: Str, episode: Text, correction: Change) -> Bool {
  any ballot in ballots {
    ballot.show == show and ballot.episode == episode and ballot.corrections.has(correction)
  }
}

pub spec fn has_vote(voters: Map<Change, Set<Text>>, episode: Text, correction: Change) -> Bool {
  voters.get(correction) is some(episodes) and episodes.has(episode)
}

pub fn tally(ballots: [Ballot], show: Str) -> Map<Change, Set<Text>> {
  claim every episode: Text, correction: Change {
    has_vote(result, episode, correction) == has_made(ballots, show, episode, correction)
  }

  claim every _, episodes in result { not episodes.is_empty() }

  var voters = Map<Change, Set<Text>>()
  for ballot in ballots {
    if ballot.show == show { cast(edit voters, ballot) }
  }

  voters
}

fn cast(edit voters: Map<Change, Set<Text>>, ballot: Ballot) {
  proved require every _, episodes in voters { not episodes.is_empty() }
  claim every _, episodes in voters { not episodes.is_empty() }
  claim every episode: Text, correction: Change {
    has_vote(voters, episode, correction)
      == (has_vote(old voters, episode, correction)
        or (episode == ballot.episode and ballot.corrections.has(correction)))
  }

  for at, made in ballot.corrections {
    invariant every episode: Text, correction: Change {
      has_vote(voters, episode, correction)
        == (has_vote(old voters, episode, correction)
          or (episode == ballot.episode and ballot.corrections[..at].has(correction)))
    }

    voters.get_or_insert(made, Set()).add(ballot.episode)
  }
}

pub fn lessons(ballots: [Ballot], show: Str, min_votes: Int) -> List<Lesson> {
  // A lesson has enough votes, and they're from just those episodes of this show that made it.
  claim every lesson in result { lesson.episodes.size >= min_votes }
  claim every lesson in result {
    every episode: Text {
      lesson.episodes.has(episode) == has_made_either(ballots, show, episode, lesson.correction)
    }
  }

  // Its spellings are chosen by their votes, and each was typed in this show.
  claim every lesson in result { is_spelled_by_votes(lesson, tally(ballots, show)) }
  claim every lesson in result {
    every spelling: Change {
      if lesson.offers(spelling) {
        any episode: Text { has_made(ballots, show, episode, spelling) }
      }
    }
  }

  // No correction with enough votes is left out.
  claim every correction, episodes in tally(ballots, show) {
    if episodes.size >= min_votes {
      any lesson in result { lesson.is_for(correction) }
    }
  }

  claim every correction: Change, voters: Set<Text> {
    if voters.size >= max(min_votes, 1)
        and every episode in voters { has_made_either(ballots, show, episode, correction) } {
      any lesson in result { lesson.is_for(correction) }
    }
  }

  // No correction is learned twice, even in different spellings.
  claim result.all_distinct(lesson => lesson.correction)
  claim keeps_spellings_together(result)

  tallied = tally(ballots, show)
  prove every spelling, episodes in tallied {
    any episode: Text { has_made(ballots, show, episode, spelling) }
  } by {
    prove any episode in episodes { has_vote(tallied, episode, spelling) }
  }

  var learned = List<Lesson>()
  spellings = tallied.keys()
  for at, spelling in spellings {
    invariant learned.all_distinct(lesson => lesson.correction)
    invariant every lesson in learned { spellings[..at].has(lesson.correction) }
    invariant every lesson in learned {
      is_usual(lesson.correction, tallied)
        and is_tallied(lesson, tallied)
        and lesson.episodes.size >= min_votes
    }

    invariant every done in spellings[..at] {
      if is_usual(done, tallied) and has_enough(done, tallied, min_votes) {
        any lesson in learned { lesson.correction == done }
      }
    }

    lesson = lesson_spelled(spelling, tallied) else continue
    proof lesson_has_them_all(lesson, tallied, min_votes)
    if lesson.votes() >= min_votes { learned.push(lesson) }
  }

  prove every correction: Change {
    if has_enough(correction, tallied, min_votes) {
      any lesson in learned { lesson.is_for(correction) }
    }
  } by {
    one_spelling_is_usual(correction, tallied, min_votes)
  }

  prove every correction, episodes in tallied {
    if episodes.size >= min_votes { has_enough(correction, tallied, min_votes) }
  } by {
    these_are_enough(episodes, correction, tallied, min_votes)
  }

  prove every correction: Change, voters: Set<Text> {
    if voters.size >= max(min_votes, 1)
        and every episode in voters { has_made_either(ballots, show, episode, correction) } {
      has_enough(correction, tallied, min_votes)
    }
  } by {
    these_are_enough(voters, correction, tallied, min_votes)
  }

  proof usual_spellings_are_apart(learned, tallied)

  learned
}

// Adds the votes of a correction's other spelling. It's none if that's the usual one.
fn lesson_spelled(correction: Change, voters: Map<Change, Set<Text>>) -> Lesson? {
  claim (result is not none) == is_usual(correction, voters)
  claim if result is some(lesson) {
    lesson.correction == correction and is_tallied(lesson, voters)
  }

  proof changes.spellings_pair_up(correction)
  own = voters[correction]
  other = correction.other_spelling() else return Lesson { correction, episodes: own }
  theirs = voters.get(other) else return Lesson { correction, episodes: own }
  if theirs.size > own.size or (theirs.size == own.size and correction.is_capital()) { return none }

  capital = if other.is_capital() { other } else { none }
  Lesson { correction, episodes: own.union(theirs), capital }
}

// The rest of this file defines the terms of the claims above.

spec fn has_made_either(ballots: [Ballot], show: Str, episode: Text, correction: Change) -> Bool {
  has_made(ballots, show, episode, correction)
    or (correction.partner() is some(other) and has_made(ballots, show, episode, other))
}

pub spec fn Lesson.is_for(self, correction: Change) -> Bool {
  @correction == correction or @correction == correction.partner()
}

pub spec fn Lesson.offers(self, spelling: Change) -> Bool {
  @correction == spelling or @capital == spelling
}

// No two lessons offer spellings of one correction.
pub spec fn keeps_spellings_together(lessons: [Lesson]) -> Bool {
  opaque
  every one in lessons, other in lessons {
    every spelling: Change {
      if one.offers(spelling) and spelling.partner() is some(second) and other.offers(second) {
        one.correction == other.correction
      }
    }
  }
}

// The usual spelling has more votes, or as many and the small letter.
spec fn is_spelled_by_votes(lesson: Lesson, voters: Map<Change, Set<Text>>) -> Bool {
  usual = voters.get(lesson.correction) else return false
  other = lesson.correction.partner() else return lesson.capital is none
  rarer = voters.get(other) else return lesson.capital is none
  if other.is_capital() {
    usual.size >= rarer.size and lesson.capital == other
  } else {
    usual.size > rarer.size and lesson.capital is none
  }
}

// These are only for the proof of `lessons`.

spec fn is_usual(spelling: Change, voters: Map<Change, Set<Text>>) -> Bool {
  own = voters.get(spelling) else return false
  other = spelling.partner() else return true
  theirs = voters.get(other) else return true
  own.size > theirs.size or (own.size == theirs.size and not spelling.is_capital())
}

spec fn has_either_vote(voters: Map<Change, Set<Text>>, episode: Text, correction: Change) -> Bool {
  has_vote(voters, episode, correction)
    or (correction.partner() is some(other) and has_vote(voters, episode, other))
}

spec fn is_tallied(lesson: Lesson, voters: Map<Change, Set<Text>>) -> Bool {
  is_spelled_by_votes(lesson, voters) and every episode: Text {
    lesson.episodes.has(episode) == has_either_vote(voters, episode, lesson.correction)
  }
}

spec fn has_enough(correction: Change, voters: Map<Change, Set<Text>>, min_votes: Int) -> Bool {
  any episodes: Set<Text> {
    episodes.size >= max(min_votes, 1)
      and every episode in episodes { has_either_vote(voters, episode, correction) }
  }
}

proof fn these_are_enough(
  episodes: Set<Text>,
  correction: Change,
  voters: Map<Change, Set<Text>>,
  min_votes: Int,
) {
  require episodes.size >= max(min_votes, 1)
  require every episode in episodes { has_either_vote(voters, episode, correction) }

  claim has_enough(correction, voters, min_votes)
}

proof fn lesson_has_them_all(lesson: Lesson, voters: Map<Change, Set<Text>>, min_votes: Int) {
  claim if is_tallied(lesson, voters) and has_enough(lesson.correction, voters, min_votes) {
    lesson.episodes.size >= min_votes
  }

  prove every episodes: Set<Text> {
    if every episode in episodes { lesson.episodes.has(episode) } {
      lesson.episodes.size >= episodes.size
    }
  }
}

proof fn one_spelling_is_usual(correction: Change, voters: Map<Change, Set<Text>>, min_votes: Int) {
  require has_enough(correction, voters, min_votes)

  claim is_usual(correction, voters)
    or (correction.partner() is some(other)
      and is_usual(other, voters)
      and has_enough(other, voters, min_votes))

  // Each is the other's partner, and just one has the small letter that wins a tie.
  changes.spellings_pair_up(correction)
}

proof fn usual_spellings_are_apart(lessons: [Lesson], voters: Map<Change, Set<Text>>) {
  require every lesson in lessons { is_spelled_by_votes(lesson, voters) }

  claim keeps_spellings_together(lessons)
}
