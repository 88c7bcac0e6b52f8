import system { FakeDisk }

with Fs, Disk, FileInfo, FileControl = FakeDisk.new()

fn with_one_fix(folder: io.Folder) -> Store {
  var store = Store.open(folder)
  for name in ["news/1.txt", "news/2.txt"] { store.add(folder, name, "so Jon said um hi") }
  expect store.update(folder, "news/1.txt", "so John said hi") == :edited
  store
}

// Every field but the one that only proofs keep, which can't be compared.
fn Store.contents(self) -> (Map<Text, (Int, [u8; 32], Bool, Bool, List<Change>)>, Int) {
  summaries = @summaries.map((name, it) => {
    (copy name, (it.number, it.digest, it.is_superseded, it.is_edited, copy it.corrections))
  })

  (Map.of_pairs(summaries), @next_number)
}

test "histories outlive the program" {
  folder = io.Folder.open_or_create("shows")
  store = with_one_fix(folder)
  expect Store.open(folder).contents() == store.contents()
  expect store.reviewed_episodes().keys() == ["news/1"]
  expect store.ballots("news").map(ballot => ballot.corrections)
    == [[Change { from: ["jon"], to: ["John"] }], []]
  expect store.ballots("sport").is_empty()
}

test "a damaged history is reported, and not written over" {
  folder = io.Folder.open_or_create("shows")
  _ = with_one_fix(folder)
  folder.save(layout.history_file(1), "junk")
  expect Store.open(folder) fails error.Error { .. }
  expect folder.read_text(layout.history_file(1)) == "junk"
}

test "a superseded history has no votes, is the last choice for a rename, and can be forgotten" {
  folder = io.Folder.open_or_create("shows")
  var store = with_one_fix(folder)
  _ = store.update(folder, "news/2.txt", "so John said hi")
  store.supersede(folder, "news/1.txt")
  expect store.ballots("news").map(ballot => ballot.corrections.size) == [0, 1]
  expect store.names_with_latest("so John said hi") == ["news/2.txt", "news/1.txt"]

  store.forget_superseded(folder)
  expect store.names_with_latest("so John said hi") == ["news/2.txt"]
  expect Store.open(folder).contents() == store.contents()
}
