#!/usr/bin/env python3
# Runs the built program, $PROGRAM, on a show of hour-long episodes, and on awkward large files.
# It runs in an empty folder. The number of episodes may be given as an argument.
import itertools, os, pathlib, random, re, subprocess, sys, time

EPISODES = int(sys.argv[1]) if len(sys.argv) > 1 else 120
VOCABULARY = [f"w{rank}" for rank in range(1, 8001)]
WEIGHTS = list(itertools.accumulate(1 / rank for rank in range(1, 8001)))
rng = random.Random(1)
show = pathlib.Path("shows/news")
show.mkdir(parents=True)


def speech(size):
    return rng.choices(VOCABULARY, cum_weights=WEIGHTS, k=size)


def misheard(words, share):
    return [speech(1)[0] if rng.random() < share else word for word in words]


def stamp(ms):
    return f"{ms // 3600000:02}:{ms // 60000 % 60:02}:{ms // 1000 % 60:02},{ms % 1000:03}"


def save(number, words, cut, shift=0):
    cuts, cues, at, start = random.Random(cut), [], 0, shift
    while at < len(words):
        size, end = cuts.randint(6, 14), start + 20 * cuts.randint(100, 300)
        text = " ".join(words[at : at + size])
        cues.append(f"{len(cues) + 1}\n{stamp(start)} --> {stamp(end)}\n{text}\n\n")
        at, start = at + size, end
    (show / f"{number}.srt").write_text("".join(cues))


def run(title, *arguments, folder="shows"):
    began = time.monotonic()
    command = [os.environ["PROGRAM"], folder, *(arguments or ["--once"])]
    result = subprocess.run(command, check=True, capture_output=True, text=True)
    print(f"{title}: {time.monotonic() - began:.1f} s")
    return result.stdout + result.stderr


episodes = [speech(10_000) for _ in range(EPISODES)]
for number, words in enumerate(episodes):
    words[500::2000] = ["Shivon"] * 5
    words[700] = "Jon"
    save(number, words, cut=number)
assert run("first look").count(": new") == EPISODES

# Editors fix one name and about a hundred other words in a third of the episodes, and shift them.
# A new model writes another third again. It hears 3% differently, and always gets Jon wrong.
third = EPISODES // 3
for number, words in enumerate(episodes[:third]):
    fixed = ["Siobhan" if word == "Shivon" else word for word in words]
    fixed[50::100] = [f"fix{number}x{at}" for at in range(100)]
    save(number, fixed, cut=number, shift=1500)
for number in range(third, 2 * third):
    save(number, ["Yon" if w == "Jon" else w for w in misheard(episodes[number], 0.03)], -number - EPISODES)
log = run("edits and regenerations")
assert log.count(": edited") == third and log.count(": regenerated") == third, log

for number in range(EPISODES):
    path = show / f"{number}.srt.suggestions"
    lines = (show / f"{number}.srt").read_text().split("\n")
    expected = [
        f'{row + 1}:{match.start() + 1}: "Shivon" -> "Siobhan" ({third:,} episodes)'
        for row, line in enumerate(lines)
        for match in re.finditer("Shivon", line)
    ]
    assert path.read_text().splitlines()[1:] == (expected or ["# There are none yet."]), number
assert run("restart") == ""

# The whole show is signed off. Only the edited third fixed the name.
paths = [show / f"{number}.srt" for number in range(EPISODES)]
against = sum("Shivon" in path.read_text() for path in paths)
assert run("signing off", "--sign-off", *paths) == "".join(f"signed off {path}\n" for path in paths)
assert not list(show.glob("*.suggestions"))
verdict = f'news: "shivon" -> "Siobhan": votes {third}, for {third}, against {against}, withheld\n'
assert run("report", "--report") == verdict
assert run("reopening", "--reopen", *paths) == "".join(f"reopened {path}\n" for path in paths)
assert len(list(show.glob("*.suggestions"))) == EPISODES


def offered():
    return set(re.findall(r'-> "(.*)" \((.*) episodes', (show / f"{third}.srt.suggestions").read_text()))


# The edited episodes are converted under other names, and their fix is then undone.
for number in range(third):
    source = show / f"{number}.srt"
    (show / f"final-{number}.vtt").write_text("WEBVTT\n\n" + source.read_text().replace(",", "."))
    source.unlink()
assert run("conversions").count(": new, a copy of") == third
assert offered() == {("Siobhan", f"{third:,}")}
for number in range(third):
    path = show / f"final-{number}.vtt"
    path.write_text(path.read_text().replace("Siobhan", "Shivon"))
run("undoing")
assert offered() == set()

# It's made again, with a small letter in three episodes out of four.
for number in range(third):
    path = show / f"final-{number}.vtt"
    path.write_text(path.read_text().replace("Shivon", "siobhan" if number % 4 else "Siobhan"))
run("two spellings")
assert offered() == {("siobhan", f"{third:,}")}

# A marathon loses 120,000 words and gains 100,000, with fixes just five words from each.
marathon = pathlib.Path("marathon/1.txt")
marathon.parent.mkdir()
cut, inserted = speech(120_000), speech(100_000)
opening, middle, ending = speech(100_000), speech(50_000), speech(50_000)
for phrase, first, second in [("bad", cut, []), ("Fix", [], inserted)]:
    opening[-6], middle[5], middle[-6], ending[5] = (f"{phrase}{at}" for at in range(4))
    marathon.write_text(" ".join(opening + first + middle + second + ending))
    report = run("a marathon", "--votes", "1", "--report", folder="marathon")
assert re.findall(r'"(.*)" -> "(.*)"', report) == [(f"bad{at}", f"Fix{at}") for at in range(4)]

# None of these may take quadratic time.
awkward = {
    "one-line.txt": " ".join(speech(500_000)),
    "one-word.txt": "Shivon " * 200_000,
    "times.txt": "[62.5] 9:00-ish [ 1 " * 100_000,
    "breaks.srt": "0:01 --> 0:02\r" + "a\\Nb \r" * 200_000,
    "refrains.txt": "".join(f"verse {at} " + "la " * 25 for at in range(8_000)),
    "hyphens.txt": "a- " * 200_000,
    "dashes.txt": "a" + ")" * 100_000 + " -" * 100_000,
    "references.vtt": "0:01 --> 0:02\n" + "&amp;&#<i>a&b " * 200_000,
    "tags.srt": "0:01 --> 0:02\n" + "<a {\\b " * 200_000,
}
for name, text in awkward.items():
    (show / name).write_text(text)
run("awkward files")
fixes = re.findall(r'-> "(.*)"', (show / "one-word.txt.suggestions").read_text())
assert fixes == ["Siobhan"] + ["siobhan"] * 199_999
for name, text in awkward.items():
    (show / name).write_text(" ".join(misheard(text.split(" "), 0.01)))
run("awkward edits")
run("awkward sign-offs", "--sign-off", *(show / name for name in awkward))
