// The steps that write and remove suggestions files.
part of library

fn Library.plan_publishing(edit self) {
  proved require @pass.steps.is_empty() and @shows_to_count.is_empty()

  unreviewed = Set.of(@seen.keys().filter(name => not @show_of(name).reviewed.has(name)))
  unwanted = @pass.listing.keys()
    .filter_map(name => copy try layout.transcript_of(name))
    .filter(name => not unreviewed.has(name))
  outdated = unreviewed.keys().filter(name => not @show_of(name).published.has(name))
  @pass.plan_publishing(unwanted, outdated)
}

fn Library.publish(edit self, transcript: Str) {
  proved require @shows_to_count.is_empty()

  claim before io.Folder.save(_, name, _, _, _) {
    layout.is_own_file(name) and layout.format_of(name) is none
  }

  // What's saved beside a transcript is made from the text that was just read from it, and from
  // just the lessons that the histories of its show teach.
  claim before io.Folder.save(_, name, contents, _, _) {
    name == layout.suggestions_for(transcript)
      and layout.format_of(transcript) is some(format)
      and (old @shows).get(layout.show_of(transcript)) is some(known)
      and (old @store).teaches(known.lessons, layout.show_of(transcript), old @min_votes)
      and last io.Folder.read_text(_, source, _) returned text
      and source == transcript
      and contents == suggestions.file_text(
        text,
        format,
        known.lessons,
        known.withheld,
        (old @store).typed_in(transcript),
      )
  }

  text = @read_whole(transcript) else return @withdraw(transcript)
  format = layout.format_of(transcript) else panic("only transcripts are seen")
  edit show = @shows[layout.show_of(transcript)]
  contents =
    suggestions.file_text(text, format, show.lessons, show.withheld, @store.typed_in(transcript))
  name = layout.suggestions_for(transcript)
  {
    // Saving the same text again would disturb an editor who has the file open.
    existing = @folder.read(name) catch io.Error { reason: :missing, .. } { [] }
    if existing != contents.bytes { @folder.save(name, contents) }
    if @folder.stat(name) is some(saved) { show.published[transcript] = saved }
  } catch e {
    @problems.log(e)
    @withdraw(transcript)  // No suggestions are better than an older version's.
  }
}

fn Library.withdraw(edit self, transcript: Str) {
  @forget_published(transcript)
  @folder.remove(layout.suggestions_for(transcript)) catch e { @problems.log(e) }
}

// Has the next pass work out a transcript's suggestions again.
fn Library.forget_published(edit self, transcript: Str) {
  edit show = @shows.get(layout.show_of(transcript)) else return
  _ = show.published.swap_remove(transcript)
}

fn Library.show_of(self, transcript: Str) -> read Show { @shows[layout.show_of(transcript)] }
