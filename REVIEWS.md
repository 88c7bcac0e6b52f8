# Reviews

## 2027-01-08, at eac2248
Three bugs, each seen in the built program. The cases use one show and the default of three votes, with a pass after each step.

### Bugs, worst first
**1. A sentence's start is missed after a bracket, a time or a space, so ordinary capitals are taught as fixes.**
- Input: for N from 1 to 4, N.txt is `Ann (00:12): so this is episode N, and it is so good.` Change `: so` to `: So` in the first three.
- Right: no suggestions. NOTES.md says that a sentence starts after ":", and that its capital isn't a correction. With a plain `Ann:` there are none.
- Got: 4.txt has `"so" -> "So" (3 episodes)` at 1:14, and at 1:46, in "it is so good". Likewise, changing `at 10:30 and then` to `at 10:30. And then` suggests "And" for every "and".
- It also breaks the rule that a sentence starts with the capital spelling. With two votes for "podcast" and one for "Podcast", each of these .txt files gets `"Pod cast" -> "podcast"`:
  - `[SPEAKER_00]: Pod cast fans`, as does `[Ann]:` in an .srt file
  - `Ann (host): Pod cast fans`
  - `Ann 00:12: Pod cast yes`
  - `We start at 10:30. Pod cast fans`
  - `Was it good (really)? Pod cast fans`
  - `Vraiment ? Pod cast fans`

**2. A fix loses its £, €, ¥, ° or minus sign, so the suggestion changes what was said.**
- Input: for N from 1 to 4, N.txt is `In episode N we said fifty pounds to all of the people there.` Change `fifty pounds` to `£50` in the first three.
- Right: `"fifty pounds" -> "£50"`, as "fifty dollars" gives "$50". Rule 11 allows only a spelling that an editor typed. NOTES.md ignores punctuation around a word, but a currency sign isn't punctuation.
- Got: `1:22: "fifty pounds" -> "50" (3 episodes)`, and the same fix in the report. So too `"minus five" -> "5"` for `-5`, `"ninety degrees" -> "90"` for `90°`, and `"$50" -> "50"` for `£50`. One vote each for `£50`, `€50` and `¥50` makes three for "50".

**3. A transcript that's first seen cut short silently gets no suggestions for the rest of its text.**
- Input: in a show that has learned "podcast", write 5.txt as `Welcome back to the show where we all ta` and close it, as an interrupted upload would. Then append `lk about the pod cast.`
- Right: a suggestion for "pod cast". Nobody has edited the file, and NOTES.md says that what's only added at the end of an unedited transcript is the machine's. A cut between words does give one.
- Got: the log says `edited`, and there are no suggestions. The same happens to an .srt file that's cut after a cue's number. Of 15 cuts a little past the middle of an hour-long .srt file, 11 lost suggestions.
- The cut can cast a vote too: `Thanks to all of you for lis` and then `tening.` gives one to `"lis" -> "listening"`.

### For the owner to decide
Each of these was tried, and could hurt a user. They follow from README.md or NOTES.md, apart from the last.

Votes or sign-offs are lost:
- Renumbering episodes 1–4 as 2–5 beside a watcher left one of three votes, and one of three sign-offs.
- An archived episode loses its votes when its name is used again. They also stay behind when its show is renamed. Either way, a correction with three votes stopped being offered.
- Moving a show by copying its folder, and removing the old one later, leaves the new one with no votes or sign-offs.
- One save with 23 different fixes in 400 words is taken for a regeneration, and ends the earlier votes.
- If a failed first save leaves under half of an unedited transcript, the editor's next save becomes the machine's version. Its fix has no vote, and undoing it teaches `"podcast" -> "pod cast"`, despite rule 3.

A sign-off covers text that nobody has read, despite rule 8:
- A rerun that changed 10 words in 400 stayed signed off, and cast 10 votes, despite rule 4.
- An edited transcript stayed signed off when a machine added 100 words. Those got no suggestions even after it was reopened.
- Once a signed-off 4.txt is removed, a new 4.srt with wholly different words has no suggestions file.

Votes are miscounted:
- Two copies of an episode, first seen with the headings "Draft 2" and "Draft 3", let it vote three times, despite rule 2.
- A backup that was written over keeps a vote after the fix is undone in its original.
- "New york" at a sentence's start teaches `"york" -> "York"`, and "new york" elsewhere teaches `"new york" -> "New York"`. That splits the votes, as "Podcast" used to.

Suggestions mislead, or are missing:
- Whatever looks like a time in a .txt file is dropped from a fix. Typing `John 3:16` teaches `"john three sixteen" -> "John"`, and `10:30 a.m.` teaches `"ten thirty am" -> "a.m"`.
- So are brackets and a last full stop. Typing `501(c)(3)` teaches `"three" -> "3"`, and `U.S.` is offered as "U.S".
- A phrase matches across sentences: `in the pod. Cast your vote` gets `"pod Cast" -> "podcast"`.
- `the U.S. pod cast market` gets the capital spelling, and `Hi. [Music] Pod cast` gets the small one.
- Where only "the Times" was typed for "times", "The Times" gets no suggestion (the first open question in NOTES.md).
- A second watcher on one show's folder isn't refused, and a suggestions file then flips between their two answers.
- A transcript with mode 600 gets a suggestions file with mode 644, which quotes the phrases found in it.

### What else was tried, and held
- 60 random runs of 60 steps against an independent model of the report and every suggestions file, half of them beside a real watcher. They had both spellings, rivals, undoing, sign-offs, reopenings, regenerations, renames, working copies and kills.
- 16 sign-offs at once, a show renamed beside a watcher, signed-off edited work that was cut short and put back, and a damaged history.
- A symbolic link, a hard link and a pipe in place of a suggestions file, a library reached through a link, a byte order mark, and names that are too long, have a newline or aren't UTF-8.
- A regenerated transcript of 300,000 words took 1 s. With 2,000 hour-long episodes, the first pass took 17 s and a report 8 s.
