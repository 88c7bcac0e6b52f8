// Carries out requests, oldest first. A request is about the versions that its command read, so
// those are learned from before it, and whatever has been saved over them only after it.
part of library

// Gives each transcript the version of the first request that names it. A new file with the words
// of a later one waits for that, as it may be its copy or its new name.
fn Library.pin_requested_versions(edit self) {
  var pinned = Map<Text, Frozen<Text>>()
  var later = List<(Text, Frozen<Text>)>()
  for queued in @pass.requests {
    for name, text in queued.request.versions {
      if pinned.get_or_insert(name, text) != text { later.push((copy name, text)) }
    }
  }

  for (name, text) in later { @await_version(name, text.value) }
  @seen.retain((name, _) => not pinned.has(name))
  @pass.pinned = pinned
}

// A requested version is learned from at once, but its copy or its original may have been saved
// just before it. Those can't be left to settle, or they'd never be seen with the same words.
fn Library.plan_hastening(edit self, unsettled: [Text]) {
  proved require @pass.steps.is_empty()
  claim every step in @pass.steps { step is :hasten(_) }

  if unsettled.is_empty() { return }
  unread =
    @pass.pinned.keys().filter(name => not @store.is_up_to_date(name, @pass.pinned[name].value))
  if unread.is_empty() { return }
  @pass.wanted = unread
    .filter(name => @store.is_new(name))
    .map(name => store.wording_of(name, @pass.pinned[name].value))
  for name in unsettled { @pass.steps.push_back(:hasten(name)) }
}

// A save that has just the words of a whole version is whole too.
fn Library.hasten(edit self, name: Str) {
  // If it stays unreadable, learning from it logs that.
  text = @folder.read_text(name) catch _ { return }
  said = store.wording_of(name, text)
  if @pass.wanted.any(wording => wording.matches(said))
      or (@store.is_new(name) and @store.original_of(name, text) is not none) {
    @pass.pinned[name] = Frozen.of(text)
  }
}

// Such a transcript waits for no other, so that each round of learning readies a request.
fn Library.is_requested_first(self, name: Str) -> Bool {
  @pass.requests.first() is some(queued) and queued.request.versions.has(name)
}

fn Library.has_requests_in_hand(self) -> Bool {
  not (@pass.requests.is_empty() and @pass.pinned.is_empty())
}

// Plans the next request, or else the learning that has to come before it or after the last.
fn Library.take_up_request(edit self) {
  proved require @pass.steps.is_empty()

  queued = @pass.requests.first() else return @plan_learning()
  marks = @store.marks_for(queued.request) else return @plan_learning()
  for (name, mark) in marks { @pass.steps.push_back(:mark(name, mark)) }
  @pass.steps.push_back(:close_request)
  @pass.steps.push_back(:count)
}

fn Library.mark(edit self, name: Str, mark: Mark) {
  proved require not is_publishing(@pass)

  @shows_to_count.add(layout.show_of(name))
  @store.mark(@folder, name, mark)
  if mark is :sign_off { @note("{name}: signed off") } else { @note("{name}: reopened") }
}

// If this stops first, the next run finds the same latest versions, and only repeats the request.
fn Library.close_request(edit self) {
  queued = @pass.requests.pop_front() else panic("a request is closed just once")
  @folder.remove(layout.request_file(queued.number))
}
