// Takes in the records that are found when a store is opened. Those that earlier versions of the
// program saved are brought up to date on the disk, so each is upgraded just once.
part of store

fn Store.admit(edit self, folder: io.Folder, number: Int, take record: Record) {
  if record.is_superseded { return folder.remove(layout.history_file(number)) }
  @remember(number, record)
  if @has_stale_borrowings(record) { @renew_borrowings(folder, record) }
}

// Whether the record lists an edit as borrowed that isn't found in it any more, because words were
// read or lined up differently when it was saved. What's found in its place would get a vote.
fn Store.has_stale_borrowings(self, record: Record) -> Bool {
  summary = @summaries[record.name]
  edits = Set.of(summary.own + summary.borrowed)
  record.history.draft.borrowed.any((change, _) => not edits.has(change))
}

fn Store.renew_borrowings(edit self, folder: io.Folder, take record: Record) {
  record.history.renew_borrowed(format_of(record.name))
  @save_changes(folder, record)
}
