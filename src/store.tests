import system { FakeDisk }
import ./shelf { empty_library }

with Fs, Disk, FileInfo, FileControl = FakeDisk.new()

fn with_one_fix(folder: io.Folder) -> Store {
  var store = Store.open(folder)
  store.add(folder, "news/1.txt", "so Jon said um hi")
  store.add(folder, "news/2.txt", "so Jon said er hi")
  expect store.update(folder, "news/1.txt", "so John said hi") == :edited
  store
}

fn Store.all_ballots(self, show: Str) -> List<Ballot> {
  @ballots(show, episodes.group(@versions(show)))
}

// Every field but the one that only proofs keep, which can't be compared.
fn Store.contents(self) -> (Map<Text, (Int, [Digest; 4], Int?, [List<Change>; 2])>, Int) {
  summaries = @summaries.map((name, it) => {
    digests = [it.digest, it.original_digest, it.machine.digest, it.latest.digest]
    (copy name, (it.number, digests, it.source, [copy it.own, copy it.borrowed]))
  })

  (Map.of_pairs(summaries), @next_number)
}

test "histories outlive the program" {
  folder = empty_library()
  var store = with_one_fix(folder)
  store.mark(folder, "news/2.txt", :sign_off)
  expect Store.open(folder).contents() == store.contents()
  expect Store.open(folder).reviewed("news").keys() == ["news/2.txt"]
  expect store.all_ballots("news").map(ballot => ballot.corrections)
    == [[Change { from: ["jon"], to: ["John"] }], []]
  expect store.all_ballots("sport").is_empty()
}

test "a damaged history is reported, and not written over" {
  folder = empty_library()
  _ = with_one_fix(folder)
  folder.save(layout.history_file(1), "junk")
  expect Store.open(folder) fails error.Error { .. }
  expect folder.read_text(layout.history_file(1)) == "junk"
}

test "a forgotten history has no votes, and no rename can take it" {
  folder = empty_library()
  var store = with_one_fix(folder)
  _ = store.update(folder, "news/2.txt", "so John said hi")
  store.forget(folder, "news/1.txt")
  expect store.all_ballots("news").map(ballot => ballot.corrections.size) == [1]
  expect store.names_with_latest("so John said hi", "news") == ["news/2.txt"]
  expect Store.open(folder).contents() == store.contents()
}

test "a transcript is only marked as gone until a version of it is read" {
  folder = empty_library()
  var store = with_one_fix(folder), name = "news/1.txt"
  for handover in store.handovers(it => it == name, []) { store.hand_over(folder, handover) }
  store.mark(folder, name, :sign_off)
  expect store.is_new(name)

  match each("saved", "renamed", "moved over") {
    "saved" => _ = store.update(folder, name, "so John said hi")
    "renamed" => store.rename(folder, replace(edit name, "news/3.txt"), "news/3.txt")
    else => {
      _ = store.update(folder, "news/2.txt", "so John said hi")
      store.absorb(folder, "news/2.txt", name)
    }
  }

  expect not store.is_new(name) and not Store.open(folder).is_new(name)
}

test "a history that an earlier version marked as superseded is dropped" {
  folder = empty_library()
  _ = with_one_fix(folder)
  file = layout.history_file(1)
  folder.save(file, bytes.encode(Record { ..load(folder, 1), is_superseded: true }))
  expect not Store.open(folder).has("news/1.txt") and not folder.exists(file)
}

test "reopening reaches the whole episode, and its overwritten versions, but no other" {
  folder = empty_library()
  var store = Store.open(folder)
  for name in ["news/1.txt", "news/a.txt", "news/b.txt", "sport/1.txt"] {
    store.add(folder, name, "so Jon said hi")
    store.mark(folder, name, :sign_off)
  }

  expect store.update(folder, "news/b.txt", "a wholly different take") == :regenerated
  store.mark(folder, "news/b.txt", :sign_off)
  for (name, mark) in store.reopenings(["news/a.txt"]) { store.mark(folder, name, mark) }
  expect store.reviewed("news").keys() == ["news/b.txt"] and store.is_signed_off("sport/1.txt")
  expect store.reopenings(["news/a.txt"]).is_empty()

  _ = store.update(folder, "news/b.txt", "so Jon said hi")
  expect store.reviewed("news").is_empty()
}

test "a backup that an earlier version read differently still holds no vote for what it came with" {
  folder = empty_library()

  // That version dropped the sign. The other fix was made in the backup itself.
  backup = Draft {
    original: "so Jon paid fifty quid at the door",
    latest: "so John paid £50 at the door",
    borrowed: Map.of_pairs([(Change { from: ["fifty", "quid"], to: ["50"] }, 1)]),
  }

  var saved = History.new(backup.original)
  saved.absorb(backup, :plain, is_same_episode: false)
  folder.save(layout.history_file(1), bytes.encode(Record { name: "news/1.txt", history: saved }))

  var store = Store.open(folder)
  for ending in ["", "\n"] {
    _ = store.update(folder, "news/1.txt", backup.latest + ending)
    expect store.summaries["news/1.txt"].own == [Change { from: ["jon"], to: ["John"] }]
  }
}
