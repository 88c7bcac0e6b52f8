// Counts the episodes that made each correction, and decides which corrections a show has learned.
import ./changes { Change }

// The corrections in one transcript. An episode may have several transcripts, in different formats.
pub data Ballot { show: Text, episode: Text, corrections: List<Change> }

// A correction that has enough votes. It has one from each of these episodes.
pub data Lesson { correction: Change, episodes: Set<Text> }

pub fn Lesson.votes(self) -> Size { @episodes.size }

pub spec fn has_made(ballots: [Ballot], show: Str, episode: Text, correction: Change) -> Bool {
  any ballot in ballots {
    ballot.show == show and ballot.episode == episode and ballot.corrections.has(correction)
  }
}

pub spec fn has_vote(voters: Map<Change, Set<Text>>, episode: Text, correction: Change) -> Bool {
  voters.get(correction) is some(episodes) and episodes.has(episode)
}

pub fn tally(ballots: [Ballot], show: Str) -> Map<Change, Set<Text>> {
  claim every episode: Text, correction: Change {
    has_vote(result, episode, correction) == has_made(ballots, show, episode, correction)
  }

  var voters = Map<Change, Set<Text>>()
  for ballot in ballots {
    if ballot.show == show { cast(edit voters, ballot) }
  }

  voters
}

fn cast(edit voters: Map<Change, Set<Text>>, ballot: Ballot) {
  claim every episode: Text, correction: Change {
    has_vote(voters, episode, correction)
      == (has_vote(old voters, episode, correction)
        or (episode == ballot.episode and ballot.corrections.has(correction)))
  }

  for at, made in ballot.corrections {
    invariant every episode: Text, correction: Change {
      has_vote(voters, episode, correction)
        == (has_vote(old voters, episode, correction)
          or (episode == ballot.episode and ballot.corrections[..at].has(correction)))
    }

    voters.get_or_insert(made, Set()).add(ballot.episode)
  }
}

pub fn lessons(ballots: [Ballot], show: Str, min_votes: Int) -> List<Lesson> {
  // A lesson has enough votes, and they're from just those episodes of this show that made it.
  claim every lesson in result { lesson.episodes.size >= min_votes }
  claim every lesson in result {
    every episode: Text {
      lesson.episodes.has(episode) == has_made(ballots, show, episode, lesson.correction)
    }
  }

  // No correction with enough votes is left out.
  claim every correction, episodes in tally(ballots, show) {
    if episodes.size >= min_votes {
      any lesson in result { lesson.correction == correction }
    }
  }

  claim every correction: Change, voters: Set<Text> {
    if voters.size >= max(min_votes, 1)
        and every episode in voters { has_made(ballots, show, episode, correction) } {
      any lesson in result { lesson.correction == correction }
    }
  }

  // No correction is learned twice.
  claim result.all_distinct(lesson => lesson.correction)

  var learned = List<Lesson>()
  for correction, episodes in tally(ballots, show) {
    if episodes.size >= min_votes { learned.push(Lesson { correction, episodes }) }
  }

  spec tallied = tally(ballots, show)
  prove every correction: Change, voters: Set<Text> {
    if not voters.is_empty()
        and every episode in voters { has_made(ballots, show, episode, correction) } {
      tallied.get(correction) is some(episodes) and episodes.size >= voters.size
    }
  } by {
    if tallied.get(correction) is some(episodes) {
      pigeonhole(voters.keys(), episode => episode, episodes.keys())
    }
  }

  learned
}
