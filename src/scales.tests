import system { FakeDisk }
import ./shelf { empty_library }

with Fs, Disk, FileInfo, FileControl = FakeDisk.new()

fn lesson(from: Str, to: Str) -> Lesson {
  Lesson { correction: Change { from: [from], to: [to] }, episodes: Set() }
}

// Returns how many transcripts were weighed, and how many episodes are for and against each lesson.
fn Scales.sum_up(edit self, histories: Store, folder: io.Folder, lessons: [Lesson]) -> Text {
  names = @prepare(histories, "news", lessons)
  for name in names { @weigh(histories, folder, name) }
  sides = @judge(histories, "news", lessons).map(it => "+{it.in_favor.size} -{it.against.size}")
  "{names.size}: {sides.join(", ")}"
}

test "a signed-off transcript is weighed again for a new version or a new lesson, and only then" {
  folder = empty_library()
  var histories = Store.open(folder), scales = Scales.new()
  for name in ["news/1.txt", "news/2.txt", "news/3.txt", "sport/1.txt"] {
    histories.add(folder, name, "so Jon went there and there again, says {name}")
    if name != "news/3.txt" { histories.mark(folder, name, :sign_off) }
  }

  (their, john) = (lesson("there", "their"), lesson("jon", "John"))
  expect scales.sum_up(histories, folder, [their]) == "2: +0 -2"
  expect scales.sum_up(histories, folder, [their]) == "0: +0 -2"
  _ = histories.update(folder, "news/1.txt", "so Joan went their and there again, says news/1.txt")
  expect scales.sum_up(histories, folder, [their]) == "1: +1 -1"
  expect scales.sum_up(histories, folder, [john, their]) == "2: +0 -1, +1 -1"
  histories.mark(folder, "news/2.txt", :reopen)
  expect scales.sum_up(histories, folder, [john, their]) == "0: +0 -0, +1 -0"
}

test "a place that was fixed in either spelling counts as made" {
  folder = empty_library()
  var histories = Store.open(folder), scales = Scales.new()
  for (name, heard, fixed) in [
    ("news/1.txt", "There cat is in", "Their cat is in"),
    ("news/2.txt", "There cat, there dog, there or there", "Their cat, their dog, there or there"),
  ] {
    histories.add(folder, name, heard)
    _ = histories.update(folder, name, fixed)
    histories.mark(folder, name, :sign_off)
  }

  // Once it has been read, the first is known to lack the misheard word.
  if each(false, true) {
    _ = scales.sum_up(histories, folder, [lesson("jon", "John")])
  }

  for fix in ["their", "Their"] {
    expect scales.sum_up(histories, folder, [lesson("there", fix)]) == "2: +2 -0"
  }
}

table Said  | text: Str {
  a         | "a"
  capital_a | "A"
  b         | "b"
  c         | "c"
}

type Phrase = List<Said> where 1 <= it.size <= 2
type Lessons = List<(Phrase, Said)> where it.size <= 6

test "lessons that come one at a time are judged as if they'd come together" (
  saves: [[Said; 5]; 2],
  drawn: Lessons,
) {
  folder = empty_library()
  var histories = Store.open(folder), scales = Scales.new(), lessons = List<Lesson>()
  texts = saves.map(save => "x " + save.map(it => it.text).join(" ") + " y z w v")
  histories.add(folder, "news/1.txt", texts[0])
  _ = histories.update(folder, "news/1.txt", texts[1])
  histories.mark(folder, "news/1.txt", :sign_off)
  for (from, to) in drawn {
    correction = Change { from: from.map(it => it.text.lower_ascii()), to: [to.text] }
    lessons.push_unique(Lesson { correction, episodes: Set() })
    var afresh = Scales.new()
    expect scales.sum_up(histories, folder, lessons)[1..]
      == afresh.sum_up(histories, folder, lessons)[1..]
  }
}
