// Counts the episodes that made each correction, and decides which corrections a show has learned.
import ./changes { Change }

// The corrections in one transcript. An episode may have several transcripts, in different formats.
pub data Ballot { show: Text, episode: Text, corrections: List<Change> }

// A correction that has enough votes.
pub data Lesson {
  correction: Change,       // In its usual spelling.
  episodes: Set<Text>,      // It has one vote from each of these, whichever spellings they used.
  capital: Change? = none,  // Its capital spelling, if that has votes and isn't the usual one.
}

pub fn Lesson.votes(self) -> Size { @episodes.size }

pub spec fn has_made(ballots: [Ballot], show: Str, episode: Text, correction: Change) -> Bool {
  any ballot in ballots {
    ballot.show == show and ballot.episode == episode and ballot.corrections.has(correction)
  }
}

pub spec fn has_vote(voters: Map<Change, Set<Text>>, episode: Text, correction: Change) -> Bool {
  voters.get(correction) is some(episodes) and episodes.has(episode)
}

pub fn tally(ballots: [Ballot], show: Str) -> Map<Change, Set<Text>> {
  claim every episode: Text, correction: Change {
    has_vote(result, episode, correction) == has_made(ballots, show, episode, correction)
  }

  var voters = Map<Change, Set<Text>>()
  for ballot in ballots {
    if ballot.show == show { cast(edit voters, ballot) }
  }

  voters
}

fn cast(edit voters: Map<Change, Set<Text>>, ballot: Ballot) {
  claim every episode: Text, correction: Change {
    has_vote(voters, episode, correction)
      == (has_vote(old voters, episode, correction)
        or (episode == ballot.episode and ballot.corrections.has(correction)))
  }

  for at, made in ballot.corrections {
    invariant every episode: Text, correction: Change {
      has_vote(voters, episode, correction)
        == (has_vote(old voters, episode, correction)
          or (episode == ballot.episode and ballot.corrections[..at].has(correction)))
    }

    voters.get_or_insert(made, Set()).add(ballot.episode)
  }
}

pub fn lessons(ballots: [Ballot], show: Str, min_votes: Int) -> List<Lesson> {
  // A lesson has enough votes, and they're from just those episodes of this show that made it.
  claim every lesson in result { lesson.episodes.size >= min_votes }
  claim every lesson in result {
    every episode: Text {
      lesson.episodes.has(episode) == has_made_either(ballots, show, episode, lesson.correction)
    }
  }

  // Its spellings are chosen by their votes, and each was typed in this show.
  claim every lesson in result { is_spelled_by_votes(lesson, tally(ballots, show)) }
  claim every lesson in result {
    every spelling: Change {
      if lesson.offers(spelling) {
        any episode: Text { has_made(ballots, show, episode, spelling) }
      }
    }
  }

  // No correction with enough votes is left out.
  claim every correction, episodes in tally(ballots, show) {
    if episodes.size >= min_votes {
      any lesson in result { lesson.is_for(correction) }
    }
  }

  claim every correction: Change, voters: Set<Text> {
    if voters.size >= max(min_votes, 1)
        and every episode in voters { has_made_either(ballots, show, episode, correction) } {
      any lesson in result { lesson.is_for(correction) }
    }
  }

  // No correction is learned twice, even in different spellings.
  claim result.all_distinct(lesson => lesson.correction)
  claim every one in result, other in result { one.correction.other_spelling() != other.correction }

  tallied = tally(ballots, show)
  var learned = List<Lesson>()
  for spelling, _ in tallied {
    if lesson_spelled(spelling, tallied) is some(lesson) and lesson.votes() >= min_votes {
      learned.push(lesson)
    }
  }

  learned
}

// Adds the votes of a correction's other spelling. It's none if that's the usual one.
fn lesson_spelled(correction: Change, voters: Map<Change, Set<Text>>) -> Lesson? {
  own = voters[correction]
  other = correction.other_spelling() else return Lesson { correction, episodes: own }
  theirs = voters.get(other) else return Lesson { correction, episodes: own }
  if theirs.size > own.size or (theirs.size == own.size and correction.is_capital()) { return none }

  capital = if other.is_capital() { other } else { none }
  Lesson { correction, episodes: own.union(theirs), capital }
}

// The rest of this file defines the terms of the claims above.

spec fn has_made_either(ballots: [Ballot], show: Str, episode: Text, correction: Change) -> Bool {
  has_made(ballots, show, episode, correction)
    or (correction.other_spelling() is some(other) and has_made(ballots, show, episode, other))
}

pub spec fn Lesson.is_for(self, correction: Change) -> Bool {
  @correction == correction or @correction == correction.other_spelling()
}

pub spec fn Lesson.offers(self, spelling: Change) -> Bool {
  @correction == spelling or @capital == spelling
}

// The usual spelling has more votes, or as many and the small letter.
spec fn is_spelled_by_votes(lesson: Lesson, voters: Map<Change, Set<Text>>) -> Bool {
  usual = voters.get(lesson.correction) else return false
  other = lesson.correction.other_spelling() else return lesson.capital is none
  rarer = voters.get(other) else return lesson.capital is none
  if other.is_capital() {
    usual.size >= rarer.size and lesson.capital == other
  } else {
    usual.size > rarer.size and lesson.capital is none
  }
}
