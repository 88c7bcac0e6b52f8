// Weighs each correction by what editors made of it, or left alone, in the episodes that they
// signed off.
import ./changes { Change }
import ./votes { Ballot, Lesson, has_made }

// The corrections that one transcript is for, and those that it's against.
pub data Stances { favored: List<Change> = [], opposed: List<Change> = [] }

// How many places a transcript has for a correction.
pub data Places { correction: Change, made: Int, left: Int }

pub fn stances(counted: [Places]) -> Stances {
  claim every correction: Change {
    result.opposed.has(correction)
      == any it in counted { it.correction == correction and it.left > it.made }
  }

  claim every correction: Change {
    result.favored.has(correction)
      == any it in counted { it.correction == correction and it.made >= max(it.left, 1) }
  }

  var found = Stances {}
  for places in counted {
    if places.left > places.made {
      found.opposed.push(places.correction)
    } else if places.made > 0 {
      found.favored.push(places.correction)
    }
  }

  found
}

// The episodes that are for a correction and against it.
pub data Verdict { correction: Change, votes: Size, in_favor: Set<Text>, against: Set<Text> }

// `favoring` and `opposing` have the stances of a show's signed-off transcripts.
pub fn judge(
  lessons: [Lesson],
  favoring: [Ballot],
  opposing: [Ballot],
  show: Str,
) -> List<Verdict> {
  // Every lesson has a verdict, and keeps its votes.
  claim result.size == lessons.size and every at, verdict in result {
    verdict.correction == lessons[at].correction and verdict.votes == lessons[at].episodes.size
  }

  // An episode is for it if any of its transcripts is, and otherwise against it if any is.
  claim every verdict in result {
    every episode: Text {
      verdict.in_favor.has(episode) == has_made(favoring, show, episode, verdict.correction)
        and verdict.against.has(episode)
          == (has_made(opposing, show, episode, verdict.correction)
            and not verdict.in_favor.has(episode))
    }
  }

  (supporters, opponents) = (votes.tally(favoring, show), votes.tally(opposing, show))
  lessons.map(lesson => {
    in_favor = supporters.get(lesson.correction) else Set()
    against = (opponents.get(lesson.correction) else Set()).difference(in_favor)
    Verdict { correction: lesson.correction, votes: lesson.votes(), in_favor, against }
  })
}

pub fn Verdict.is_withheld(self, min_votes: Int) -> Bool {
  @against.size >= min_votes and @against.size > @in_favor.size
}

pub fn withheld(judged: [Verdict], min_votes: Int) -> Set<Change> {
  claim every correction: Change {
    result.has(correction) == any verdict in judged {
      verdict.correction == correction
        and verdict.against.size >= max(min_votes, verdict.in_favor.size + 1)
    }
  }

  var corrections = Set<Change>()
  for verdict in judged {
    if verdict.is_withheld(min_votes) { corrections.add(verdict.correction) }
  }

  corrections
}
