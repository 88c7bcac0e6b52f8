// Carries out requests, oldest first. A request is about the versions that its command read, so
// those are learned from before it, and whatever has been saved over them only after it.
part of passes

// Gives each transcript the version of the first request that names it. A new file with the words
// of a later one waits for that, as it may be its copy or its new name.
fn Pass.pin_requested_versions(edit self) {
  var pinned = Map<Text, Frozen<Text>>()
  var later = List<(Text, Frozen<Text>)>()
  for queued in @requests {
    for name, text in queued.request.versions {
      if pinned.get_or_insert(name, text) != text { later.push((copy name, text)) }
    }
  }

  for (name, text) in later { @await_version(name, text.value) }
  @pinned = pinned
}

// A requested version is learned from at once, but its copy or its original may have been saved
// just before it. Those can't be left to settle, or they'd never be seen with the same words.
fn Pass.plan_hastening(edit self, histories: Store, unsettled: [Text]) {
  proved require @steps.is_empty()
  claim every step in @steps { step is :hasten(_) }

  if unsettled.is_empty() { return }
  unread = @pinned.keys().filter(name => not histories.is_up_to_date(name, @pinned[name].value))
  if unread.is_empty() { return }
  @wanted = unread
    .filter(name => histories.is_new(name))
    .map(name => store.wording_of(name, @pinned[name].value))
  for name in unsettled { @steps.push_back(:hasten(name)) }
}

// A save that has just the words of a whole version is whole too.
pub fn Pass.hasten(edit self, histories: Store, folder: io.Folder, name: Str) {
  // If it stays unreadable, learning from it logs that.
  text = folder.read_text(name) catch _ { return }
  said = store.wording_of(name, text)
  if @wanted.any(wording => wording.matches(said))
      or (histories.is_new(name) and histories.original_of(name, text) is not none) {
    @pinned[name] = Frozen.of(text)
  }
}

// Such a transcript waits for no other, so that each round of learning readies a request.
pub fn Pass.is_requested_first(self, name: Str) -> Bool {
  @requests.first() is some(queued) and queued.request.versions.has(name)
}

fn Pass.has_requests_in_hand(self) -> Bool { not (@requests.is_empty() and @pinned.is_empty()) }

// Plans the next request, or else the learning that has to come before it or after the last.
pub fn Pass.take_up_request(edit self, histories: Store, edit seen: Listing) {
  proved require @steps.is_empty()
  claim not @is_publishing()

  queued = @requests.first() else return @plan_learning(histories, edit seen)
  marks = histories.marks_for(queued.request) else return @plan_learning(histories, edit seen)
  for (name, mark) in marks { @steps.push_back(:mark(name, mark)) }
  @steps.push_back(:close_request)
  @steps.push_back(:take_up_request)
}

// If this stops first, the next run finds the same latest versions, and only repeats the request.
pub fn Pass.close_request(edit self, folder: io.Folder) {
  queued = @requests.pop_front() else panic("a request is closed just once")
  folder.remove(layout.request_file(queued.number))
}
