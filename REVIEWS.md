# Reviews

## 2027-01-08, at eac2248
Three bugs, each seen in the built program. The cases use one show and the default of three votes, with a pass after each step.

### Bugs, worst first
**1. A sentence's start is missed after a bracket, a time or a space, so ordinary capitals are taught as fixes.**
- Input: for N from 1 to 4, N.txt is `Ann (00:12): so this is episode N, and it is so good.` Change `: so` to `: So` in the first three.
- Right: no suggestions. NOTES.md says that a sentence starts after ":", and that its capital isn't a correction. With a plain `Ann:` there are none.
- Got: 4.txt has `"so" -> "So" (3 episodes)` at 1:14, and at 1:46, in "it is so good". Likewise, changing `at 10:30 and then` to `at 10:30. And then` suggests "And" for every "and".
- It also breaks the rule that a sentence starts with the capital spelling. With two votes for "podcast" and one for "Podcast", each of these .txt files gets `"Pod cast" -> "podcast"`:
  - `[SPEAKER_00]: Pod cast fans`, as does `[Ann]:` in an .srt file
  - `Ann (host): Pod cast fans`
  - `Ann 00:12: Pod cast yes`
  - `We start at 10:30. Pod cast fans`
  - `Was it good (really)? Pod cast fans`
  - `Vraiment ? Pod cast fans`

**2. A fix loses its £, €, ¥, ° or minus sign, so the suggestion changes what was said.**
- Input: for N from 1 to 4, N.txt is `In episode N we said fifty pounds to all of the people there.` Change `fifty pounds` to `£50` in the first three.
- Right: `"fifty pounds" -> "£50"`, as "fifty dollars" gives "$50". Rule 11 allows only a spelling that an editor typed. NOTES.md ignores punctuation around a word, but a currency sign isn't punctuation.
- Got: `1:22: "fifty pounds" -> "50" (3 episodes)`, and the same fix in the report. So too `"minus five" -> "5"` for `-5`, `"ninety degrees" -> "90"` for `90°`, and `"$50" -> "50"` for `£50`. One vote each for `£50`, `€50` and `¥50` makes three for "50".

**3. A transcript that's first seen cut short silently gets no suggestions for the rest of its text.**
- Input: in a show that has learned "podcast", write 5.txt as `Welcome back to the show where we all ta` and close it, as an interrupted upload would. Then append `lk about the pod cast.`
- Right: a suggestion for "pod cast". Nobody has edited the file, and NOTES.md says that what's only added at the end of an unedited transcript is the machine's. A cut between words does give one.
- Got: the log says `edited`, and there are no suggestions. The same happens to an .srt file that's cut after a cue's number. Of 15 cuts a little past the middle of an hour-long .srt file, 11 lost suggestions.
- The cut can cast a vote too: `Thanks to all of you for lis` and then `tening.` gives one to `"lis" -> "listening"`.

### For the owner to decide
Each of these was tried, and could hurt a user. They follow from README.md or NOTES.md, apart from the last.

Votes or sign-offs are lost:
- Renumbering episodes 1–4 as 2–5 beside a watcher left one of three votes, and one of three sign-offs.
- An archived episode loses its votes when its name is used again. They also stay behind when its show is renamed. Either way, a correction with three votes stopped being offered.
- Moving a show by copying its folder, and removing the old one later, leaves the new one with no votes or sign-offs.
- One save with 23 different fixes in 400 words is taken for a regeneration, and ends the earlier votes.
- If a failed first save leaves under half of an unedited transcript, the editor's next save becomes the machine's version. Its fix has no vote, and undoing it teaches `"podcast" -> "pod cast"`, despite rule 3.

A sign-off covers text that nobody has read, despite rule 8:
- A rerun that changed 10 words in 400 stayed signed off, and cast 10 votes, despite rule 4.
- An edited transcript stayed signed off when a machine added 100 words. Those got no suggestions even after it was reopened.
- Once a signed-off 4.txt is removed, a new 4.srt with wholly different words has no suggestions file.

Votes are miscounted:
- Two copies of an episode, first seen with the headings "Draft 2" and "Draft 3", let it vote three times, despite rule 2.
- A backup that was written over keeps a vote after the fix is undone in its original.
- "New york" at a sentence's start teaches `"york" -> "York"`, and "new york" elsewhere teaches `"new york" -> "New York"`. That splits the votes, as "Podcast" used to.

Suggestions mislead, or are missing:
- Whatever looks like a time in a .txt file is dropped from a fix. Typing `John 3:16` teaches `"john three sixteen" -> "John"`, and `10:30 a.m.` teaches `"ten thirty am" -> "a.m"`.
- So are brackets and a last full stop. Typing `501(c)(3)` teaches `"three" -> "3"`, and `U.S.` is offered as "U.S".
- A phrase matches across sentences: `in the pod. Cast your vote` gets `"pod Cast" -> "podcast"`.
- `the U.S. pod cast market` gets the capital spelling, and `Hi. [Music] Pod cast` gets the small one.
- Where only "the Times" was typed for "times", "The Times" gets no suggestion (the first open question in NOTES.md).
- A second watcher on one show's folder isn't refused, and a suggestions file then flips between their two answers.
- A transcript with mode 600 gets a suggestions file with mode 644, which quotes the phrases found in it.

### What else was tried, and held
- 60 random runs of 60 steps against an independent model of the report and every suggestions file, half of them beside a real watcher. They had both spellings, rivals, undoing, sign-offs, reopenings, regenerations, renames, working copies and kills.
- 16 sign-offs at once, a show renamed beside a watcher, signed-off edited work that was cut short and put back, and a damaged history.
- A symbolic link, a hard link and a pipe in place of a suggestions file, a library reached through a link, a byte order mark, and names that are too long, have a newline or aren't UTF-8.
- A regenerated transcript of 300,000 words took 1 s. With 2,000 hour-long episodes, the first pass took 17 s and a report 8 s.

## 2027-01-08, at b5a6e1a
A second review of the same code, which looked mostly at how two versions are compared. It found six more bugs, each seen in the built program. Unless a case says otherwise, it has one show with N.txt for N from 1 to 4, edits the first three, and uses three votes and a pass after each step.

### Bugs, worst first
**1. Cutting a long passage teaches fixes that nobody made, and loses the votes of real ones.**
- Input: N.txt is the line `Episode N is with jon today.`, the GPL version 3 (the usual 674 lines), and the line `Thanks to shivon for that.` Change "jon" to "John", "shivon" to "Siobhan", and the first "embodied" to "embedded". Each gets three votes. Then delete lines 101 to 250 of the licence, which are 1,238 words.
- Right: the same three corrections. NOTES.md says that deletions teach nothing, and that a vote stays until it's undone or joined to a change beside it. Seven unchanged words lie between the cut and "embedded".
- Got: "embedded" has no votes, though it's still in all three files. 4.txt has `132:50: "compiler" -> "durable physical medium customarily" (3 episodes)`, against rules 6 and 11.
- It's common. In 40 passages of 9,000 words of technical prose, I made five fixes and one cut of 1,000 words. Two fixes were near the ends, and three within 200 words after the cut. 19 passages got false corrections, and 32 of the 200 real votes were lost. Cuts of 500 words were all right. Inserting two passages of 1,500 words gives false corrections too.

**2. An ordinary edit in one show takes a vote and a sign-off from another show.**
- Input: s/N.txt is `In episode N we talk about cooper netties with shivon and all of the team.` Episode 1 also goes out on a second show, so b/x.txt has the same machine's text. Fix "Kubernetes" in s/1.txt to s/3.txt, sign off s/1.txt, and remove it. Then make the same fix in b/x.txt, in place.
- Right: s keeps three votes, since votes outlive a removal, and b/x.txt stays unreviewed. NOTES.md recognizes a rename by its text, but b/x.txt already had a history, and this is one small edit of it.
- Got: the log says `"b/x.txt": moved from s/1.txt`. The report is empty, and s/4.txt loses its suggestion. b/x.txt has no suggestions file, though nobody signed it off.

**3. A fix casts no vote if the next word is the same as the misheard one.**
- Input: N.txt is `In episode N I think there there for the week.` Change `there there` to `they're there`.
- Right: `"there" -> "they're" (3 episodes)`, as changing `there here` to `they're here` gives. One word was replaced with one.
- Got: `edited, 0 corrections`, and no suggestions. So too with `your your` to `you're your`, and `to to` to `two to`, although `to two` is learned.

**4. An insertion is taught as a fix if it starts with the next word in other capitals.**
- Input: N.txt is `In episode N we read the news to all of the people there.` Insert `The Times and` after "read".
- Right: no suggestions, since insertions teach nothing. Inserting `Le Monde and` gives none.
- Got: `"the" -> "The Times and the" (3 episodes)` for every "the" in 4.txt, at 1:22 and 1:41.

**5. Quotation marks take the dot off a word that starts with one.**
- Input: N.txt is `In episode N we use .NET a lot.` Change `.NET` to `".NET"`.
- Right: no correction, since punctuation around a word is ignored.
- Got: `1:21: ".NET" -> "NET" (3 episodes)`. Likewise, typing `".5"` votes for `"point five" -> "5"`.

**6. Wrapping a line at a Unicode hyphen (U+2010) or a slash is a correction.**
- Input: N.txt is `In episode N we use a well‐known tool.`, with that hyphen. Break the line after it.
- Right: no correction, by rule 7.
- Got: `1:23: "well‐known" -> "well known" (3 episodes)`. Wrapping `and/or` votes for `"and/or" -> "and or"`.

### For the owner to decide
Each of these was tried, and could hurt a user. They follow from README.md or NOTES.md.
- Placeholders join episodes. Once each N.txt had an N.srt that said "Captions coming soon", a correction with three votes left the report, and signing off 1.txt removed the suggestions file of 4.txt.
- Moving a sentence counts as deleting it and typing it again. A fix in it loses its vote, and a misheard phrase in it gets no suggestion.
- A long rewrite is split at any word that it happens to keep. Swapping one sponsor's message for another voted for `"the world" -> "town"` and three more, and a network may swap the same one in every episode.
- Trimming a transcript to 65% and then to 40%, and putting it all back, is a regeneration. Its fix loses its vote, and undoing it teaches `"john" -> "jon"`, despite rule 3.
- Some timestamps in a .txt file are words, so adjusting them casts votes, despite rule 7: `[0.00 --> 5.00]`, `#00:00:01-5#`, `@0:05` and `Ann:00:05`.
- Once editors have changed "the Internet" to "the internet", `"Internet" -> "internet"` is offered at a sentence's start too.
- A fix loses its commas and stars. `Earth, Wind & Fire` is offered without the comma, and `f***` as "f".
- A sign-off that gives a show's folder as FOLDER prints `signed off` and exits with 0, but the library's watcher never hears of it.
- Beside a watcher, a script that saved a fix, made a folder and moved the file there at once lost that vote, as the rename wasn't seen. With `mkdir` and `mv`, it was.

### What else was tried, and held
- 4,000 files of random markup, references, times and odd characters in the three formats, each then written over. Nothing panicked, and about 2,800 suggestions pointed at their words. A leading byte order mark isn't counted as a column.
- Fixes among eight cuts or insertions of about 30 words, or three of about 300, all kept their votes.
- A watcher that was paused through 12,000 writes and a show's rename, a show hidden and brought back, a show swapped with its copy, and 8 s of saves every 2 ms.
- A watcher stops with a message if its histories are removed, or if a folder above the library is renamed.
- A fix that's undone in a copy in another show and moved back, and very long and very short settle times.
