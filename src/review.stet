// Which transcripts are signed off, and which episodes that makes reviewed.
part of store

pub fn Store.is_signed_off(self, name: Str) -> Bool {
  @summaries.get(name) is some(summary) and summary.is_signed_off
}

pub fn Store.mark(edit self, folder: io.Folder, name: Str, mark: Mark) {
  require @has(name)
  claim @differs_only_in(old self, [name])

  // The transcript votes by the same versions as before.
  claim if succeeds {
    last load returned saved and @draft_of(name) == saved.history.draft
  }

  claim if succeeds and mark is :sign_off { @is_signed_off(name) }
  claim if succeeds and mark is :reopen { not @is_signed_off(name) }

  var record = @record_of(folder, name)
  record.history.mark(mark)
  @save(folder, @summaries[name].number, record)
}

// What a request comes to. It's none until each of its versions is its transcript's latest.
pub fn Store.marks_for(self, request: Request) -> List<(Text, Mark)>? {
  // Nothing is signed off but the versions that were asked for.
  claim if result is some(marks) {
    every (name, mark) in marks {
      if mark is :sign_off {
        request.action is :sign_off
          and request.versions.get(name) is some(text)
          and @is_up_to_date(name, text.value)
      }
    }
  }

  if not request.versions.all((name, text) => @is_up_to_date(name, text.value)) { return none }
  names = request.versions.keys()
  match request.action {
    :sign_off => names.filter(name => not @is_signed_off(name)).map(name => (copy name, :sign_off))
    :reopen => @reopenings(names)
  }
}

// What it takes to end every sign-off in these transcripts' episodes. A transcript that was
// overwritten may be in another episode for now, and its old version would come back to this one.
fn Store.reopenings(self, names: [Text]) -> List<(Text, Mark)> {
  claim every (_, mark) in result { mark is not :sign_off }

  var marks = List<(Text, Mark)>()
  for show, named in names.group_by(name => copy layout.show_of(name)) {
    grouped = episodes.group(@versions(show))
    reopened = Set.of(named.map(name => copy grouped[name]))
    members = grouped.keys().filter(name => reopened.has(grouped[name]))
    for name, episode in grouped {
      kept = @summaries[name].kept_sign_offs
      if reopened.has(episode) {
        if @is_signed_off(name) or not kept.is_empty() { marks.push((copy name, :reopen)) }
      } else if kept.any(machine => members.any(it => @summaries[it].machine.matches(machine))) {
        marks.push((copy name, :reopen_overwritten))
      }
    }
  }

  marks
}

// The show's transcripts whose episode has one that's signed off.
pub fn Store.reviewed(self, show: Str) -> Set<Text> {
  claim any grouped: Episodes {
    @has_episodes(grouped, show) and @are_reviewed(result, grouped)
  }

  @reviewed_among(episodes.group(@versions(show)))
}

fn Store.reviewed_among(self, grouped: Episodes) -> Set<Text> {
  claim @are_reviewed(result, grouped)

  var finished = Set<Text>()
  for name, episode in grouped {
    invariant every wanted: Text {
      finished.has(wanted) == any done: Text {
        not _rest.has(done) and grouped.get(done) == wanted and @is_signed_off(done)
      }
    }

    if @is_signed_off(name) { finished.add(episode) }
  }

  Set.of(grouped.keys().filter(name => finished.has(grouped[name])))
}

spec fn Store.are_reviewed(self, names: Set<Text>, grouped: Episodes) -> Bool {
  every name: Text {
    names.has(name)
      == (grouped.get(name) is some(episode)
        and any other: Text { grouped.get(other) == episode and @is_signed_off(other) })
  }
}
