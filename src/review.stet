// Which transcripts are signed off, which episodes that makes reviewed, and what those say
// about a show's corrections.
part of store

pub fn Store.is_signed_off(self, name: Str) -> Bool {
  @summaries.get(name) is some(summary) and summary.is_signed_off
}

pub fn Store.mark(edit self, folder: io.Folder, name: Str, mark: Mark) {
  require @has(name)
  claim @differs_only_in(old self, [name])

  // The transcript votes by the same versions as before.
  claim if succeeds {
    last load returned saved and @draft_of(name) == saved.history.draft
  }

  claim if succeeds and mark is :sign_off { @is_signed_off(name) }
  claim if succeeds and mark is :reopen { not @is_signed_off(name) }

  var record = @record_of(folder, name)
  record.history.mark(mark)
  @save_changes(folder, record)
}

// What a request comes to. It's none until each of its versions is its transcript's latest.
pub fn Store.marks_for(self, request: Request) -> List<(Text, Mark)>? {
  // Nothing is signed off but the versions that were asked for.
  claim if result is some(marks) {
    every (name, mark) in marks {
      if mark is :sign_off {
        request.action is :sign_off
          and request.versions.get(name) is some(text)
          and @is_up_to_date(name, text.value)
      }
    }
  }

  if not request.versions.all((name, text) => @is_up_to_date(name, text.value)) { return none }
  names = request.versions.keys()
  match request.action {
    :sign_off => names.filter(name => not @is_signed_off(name)).map(name => (copy name, :sign_off))
    :reopen => @reopenings(names)
  }
}

// What it takes to end every sign-off in these transcripts' episodes. A transcript that was
// overwritten may be in another episode for now, and its old version would come back to this one.
fn Store.reopenings(self, names: [Text]) -> List<(Text, Mark)> {
  claim every (_, mark) in result { mark is not :sign_off }

  var marks = List<(Text, Mark)>()
  for show, named in names.group_by(name => copy layout.show_of(name)) {
    grouped = episodes.group(@versions(show))
    reopened = Set.of(named.map(name => copy grouped[name]))
    members = grouped.keys().filter(name => reopened.has(grouped[name]))
    for name, episode in grouped {
      kept = @summaries[name].kept_sign_offs
      if reopened.has(episode) {
        if @is_signed_off(name) or not kept.is_empty() { marks.push((copy name, :reopen)) }
      } else if kept.any(machine => members.any(it => @summaries[it].machine.matches(machine))) {
        marks.push((copy name, :reopen_overwritten))
      }
    }
  }

  marks
}

// The show's transcripts whose episode has one that's signed off.
pub fn Store.reviewed(self, show: Str) -> Set<Text> {
  claim any grouped: Episodes {
    @has_episodes(grouped, show) and @are_reviewed(result, grouped)
  }

  @reviewed_among(episodes.group(@versions(show)))
}

fn Store.reviewed_among(self, grouped: Episodes) -> Set<Text> {
  claim @are_reviewed(result, grouped)

  var finished = Set<Text>()
  for name, episode in grouped {
    invariant every wanted: Text {
      finished.has(wanted) == any done: Text {
        not _rest.has(done) and grouped.get(done) == wanted and @is_signed_off(done)
      }
    }

    if @is_signed_off(name) { finished.add(episode) }
  }

  Set.of(grouped.keys().filter(name => finished.has(grouped[name])))
}

// The digests of a transcript's machine's version and its latest.
pub type VersionId = (Digest, Digest)

// These include the transcripts that have since been removed.
pub fn Store.signed_off_versions(self, show: Str) -> Map<Text, VersionId> {
  var signed = Map<Text, VersionId>()
  for name, summary in @summaries {
    if summary.is_signed_off and layout.show_of(name) == show {
      signed[name] = (summary.original_digest, summary.digest)
    }
  }

  signed
}

// Whether one of these has been made in the transcript, or came with it, in either spelling.
pub fn Store.has_any_edit(self, name: Str, corrections: [Change]) -> Bool {
  wanted = Set.of(corrections.flat_map(correction => correction.spellings()))
  summary = @summaries[name]
  summary.own.any(it => wanted.has(it)) or summary.borrowed.any(it => wanted.has(it))
}

// Returns each correction's places in a transcript's latest version, and that version's words.
pub fn Store.places_in(
  self,
  folder: io.Folder,
  name: Str,
  corrections: [Change],
) -> (List<Places>, List<words.Word>) {
  (draft, format) = (@record_of(folder, name).history.draft, format_of(name))
  spoken = words.spoken_in(draft.latest, format)
  left = suggestions.count_places(spoken, corrections, @typed_in(name))

  // Comparing the versions is slow, and a new correction has been made in few transcripts.
  made = if @has_any_edit(name, corrections) { draft.places(format) } else { Map() }
  places = List.filled_by(corrections.size, at => Places {
    correction: corrections[at],
    made: corrections[at].spellings().sum(spelling => made.get(spelling) else 0),
    left: left[at],
  })

  (places, spoken)
}

// `stances` has those of each of the show's signed-off transcripts.
pub fn Store.judge(
  self,
  show: Str,
  lessons: [Lesson],
  stances: Map<Text, Stances>,
) -> List<Verdict> {
  claim any grouped: Episodes {
    @has_episodes(grouped, show) and @only_reviewed_count(result, grouped)
  }

  @judge_among(episodes.group(@versions(show)), show, lessons, stances)
}

fn Store.judge_among(
  self,
  grouped: Episodes,
  show: Str,
  lessons: [Lesson],
  stances: Map<Text, Stances>,
) -> List<Verdict> {
  claim @only_reviewed_count(result, grouped)

  var favoring = List<Ballot>(), opposing = List<Ballot>()
  for name, episode in grouped {
    if not @is_signed_off(name) { continue }
    favoring.push(Ballot { show, episode, corrections: stances[name].favored })
    opposing.push(Ballot { show, episode, corrections: stances[name].opposed })
  }

  verdicts.judge(lessons, favoring, opposing, show)
}

// The rest of this file defines the terms of the claims above.

// An episode that counts is signed off, and is on just one side.
spec fn Store.only_reviewed_count(self, judged: [Verdict], grouped: Episodes) -> Bool {
  every verdict in judged {
    every episode: Text {
      if verdict.in_favor.has(episode) or verdict.against.has(episode) {
        verdict.in_favor.has(episode) != verdict.against.has(episode)
          and @has_sign_off(grouped, episode)
      }
    }
  }
}

spec fn Store.has_sign_off(self, grouped: Episodes, episode: Text) -> Bool {
  any name: Text { grouped.get(name) == episode and @is_signed_off(name) }
}

spec fn Store.are_reviewed(self, names: Set<Text>, grouped: Episodes) -> Bool {
  every name: Text {
    names.has(name)
      == (grouped.get(name) is some(episode)
        and any other: Text { grouped.get(other) == episode and @is_signed_off(other) })
  }
}
