// Carries out requests, oldest first. A request is about the versions that its command read, so
// those are learned from before it, and whatever has been saved over them only after it.
part of library

// Gives each transcript the version of the first request that names it.
fn Library.pin_requested_versions(edit self) {
  var pinned = Map<Text, Frozen<Text>>()
  for queued in @pass.requests {
    for name, text in queued.request.versions {
      if not pinned.has(name) { pinned[name] = text }
    }
  }

  @seen.retain((name, _) => not pinned.has(name))
  @pass.pinned = pinned
}

// Such a transcript waits for no other, so that each round of learning readies a request.
fn Library.is_requested_first(self, name: Str) -> Bool {
  @pass.requests.first() is some(queued) and queued.request.versions.has(name)
}

fn Library.has_requests_in_hand(self) -> Bool {
  not (@pass.requests.is_empty() and @pass.pinned.is_empty())
}

// Plans the next request, or else the learning that has to come before it or after the last.
fn Library.take_up_request(edit self) {
  proved require @pass.steps.is_empty()

  queued = @pass.requests.first() else return @plan_learning()
  marks = @store.marks_for(queued.request) else return @plan_learning()
  for (name, mark) in marks { @pass.steps.push_back(:mark(name, mark)) }
  @pass.steps.push_back(:close_request)
  @pass.steps.push_back(:count)
}

fn Library.mark(edit self, name: Str, mark: Mark) {
  proved require not is_publishing(@pass)

  @shows_to_count.add(layout.show_of(name))
  @store.mark(@folder, name, mark)
  if mark is :sign_off { @note("{name}: signed off") } else { @note("{name}: reopened") }
}

// If this stops first, the next run finds the same latest versions, and only repeats the request.
fn Library.close_request(edit self) {
  queued = @pass.requests.pop_front() else panic("a request is closed just once")
  @folder.remove(layout.request_file(queued.number))
}
