import random

// An episode of `size` words, of which `fixes` are spelled differently, each in its own way. It has
// a timestamp every ten words, at times that `cut` decides.
fn episode(size: Int, fixes: Int = 0, cut: u64 = 1, shift: Int = 0) -> Speech {
  var rng = random.new(cut), text = "", time = shift
  for at in 0..size {
    if at % 10 == 0 {
      time += 2000 + 20 * rng.below(200)
      text.add("\n[0:{time / 1000}.{(time % 1000).zero_pad(3)}] ")
    }

    text.add(if at % 3 == 1 and at / 3 < fixes { "fix{at} " } else { "word{at} " })
  }

  plain(text)
}

fn plain(text: Str) -> Speech { words.parse(text, :plain) }

test "a version that keeps under half of the words is a regeneration" {
  expect is_regeneration(plain("transcription is pending"), episode(100))
  expect is_regeneration(episode(100), episode(49))
  expect not is_regeneration(episode(100), episode(50))
}

test "a different change in every 20 words is a regeneration" {
  expect is_regeneration(episode(1000), episode(1000, fixes: 50))
  expect not is_regeneration(episode(1000), episode(1000, fixes: 49))
}

test "one in every 100 is enough if the cues were cut afresh" {
  expect is_regeneration(episode(2000), episode(2000, fixes: 20, cut: 2))
  expect not is_regeneration(episode(2000), episode(2000, fixes: 19, cut: 2))
}

test "shifting every timestamp doesn't make a save suspicious" {
  expect not is_regeneration(episode(1000), episode(1000, fixes: 49, shift: 12_345))
}

test "a few fixes to a short transcript are an edit" {
  expect not is_regeneration(episode(30), episode(30, fixes: 9, cut: 2))
  expect is_regeneration(episode(30), episode(30, fixes: 10))
}

test "replacing one name everywhere is an edit" {
  expect not is_regeneration(plain("so Jon said ".repeat(200)), plain("so John said ".repeat(200)))
}
