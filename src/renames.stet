// Recognizes a transcript that has turned up under another name, so that it keeps its history.
import io
import ./layout
import ./moves { Moves }
import ./passes { Pass }
import ./store { Store }

// The name that this text had before, if the watcher saw the rename, or else if it's the very text
// of a transcript that has gone.
pub fn former_name(
  name: Str,
  text: Str,
  moves: Moves,
  pass: Pass,
  histories: Store,
  folder: io.Folder,
) -> Text? {
  witnessed = moves.former_names(name)
  if witnessed.first_where(former => could_be(former, name, pass, histories)) is some(former) {
    return former
  }

  show = layout.show_of(name)
  var candidates = histories.names_with_latest(text, show)
    .filter(former => could_be(former, name, pass, histories))

  // An episode may go out on two shows, whose editors then make the same fixes.
  if candidates.any(former => layout.show_of(former) != show)
      and histories.carries_on(folder, name, text) {
    candidates.retain(former => layout.show_of(former) == show)
  }

  // A transcript and its backup may have been moved together.
  former = try candidates.min_by(it => layout.without_folders(it) != layout.without_folders(name))
  if histories.has(name) and pass.may_have_missed_a_file_of(histories, text.size) { return none }
  former
}

fn could_be(former: Str, name: Str, pass: Pass, histories: Store) -> Bool {
  histories.has(former)
    and not pass.listing.has(former)
    and not (pass.pinned.has(former) and pass.is_requested_first(name))
    and layout.format_of(former) == layout.format_of(name)
}
