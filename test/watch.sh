#!/bin/sh
# Tests the built program, $PROGRAM, as a watcher, with real events, editors' ways of saving and
# signals. It runs in an empty folder.
set -eu

# wait_for TEST...: waits up to twenty seconds for the test to pass.
wait_for() {
  for _ in $(seq 400); do
    if "$@"; then return; fi
    sleep 0.05
  done
  echo "still not true: $*"
  cat log
  exit 1
}

has_votes() { grep -qsF "\"Jon\" -> \"John\" ($1 episode" shows/news/next.txt.suggestions; }

machine() { echo "here is Jon with all of the news in part $1"; }
fixed() { echo "here is John with all of the news in part $1"; }

mkdir shows
"$PROGRAM" shows --votes 1 --settle 100ms 2> log &
watcher=$!
trap 'kill -KILL $watcher 2> /dev/null || true' EXIT
wait_for grep -q watching log

# A whole show arrives.
mkdir news
for name in 1 2 3 4 next; do machine $name > news/$name.txt; done
mv news shows/
for name in 1 2 3 4 next; do wait_for test -e shows/news/$name.txt.suggestions; done

# Three editors save at once: in place, by a rename, and after moving the old file aside.
fixed 1 > shows/news/1.txt &
sed -i s/Jon/John/ shows/news/2.txt &
(mv shows/news/3.txt shows/news/3.txt~; fixed 3 > shows/news/3.txt) &
wait_for has_votes 3

# A file that's still open is left alone while its writer pauses.
exec 3> shows/news/4.txt
printf 'here ' >&3
wait_for test ! -e shows/news/4.txt.suggestions
sleep 0.5
test "$(grep -c news/4.txt log)" = 1  # That's the line that says it's new.
fixed 4 | cut -d' ' -f2- >&3
exec 3>&-
wait_for has_votes 4

# An edit that keeps the size and the time is noticed too.
touch -r shows/news/4.txt stamp
fixed 4 | sed s/John/Joan/ > shows/news/4.txt
touch -r stamp shows/news/4.txt
wait_for has_votes 3

# A transcript that's edited and renamed in one go keeps its history.
fixed 4 | tr ' ' '\n' > shows/news/4.txt
mv shows/news/4.txt shows/news/final.txt
wait_for has_votes 4
machine 4 > shows/news/final.txt
wait_for has_votes 3

# While a live show is being written, a name is reused for an episode that's fixed and archived.
# Saving the file that once had that name doesn't cost the archived episode its vote.
exec 3> shows/news/live.txt
echo 'coming up' >&3
echo 'the first show of the year' > shows/news/today.txt
wait_for test -e shows/news/today.txt.suggestions
mv shows/news/today.txt shows/news/monday.txt
wait_for test -e shows/news/monday.txt.suggestions
machine 5 > shows/news/today.txt
wait_for test -e shows/news/today.txt.suggestions
fixed 5 > shows/news/today.txt
wait_for has_votes 4
mv shows/news/today.txt archived.txt
echo 'the first show of this year' > shows/news/monday.txt
wait_for grep -q 'monday.txt": \(edited\|regenerated\)' log
test "$(grep -c 'monday.txt": moved' log)" = 1
has_votes 4
exec 3>&-

# Several editors sign off at once, and a report straight afterward has them all.
report() { "$PROGRAM" shows --votes 1 --report | grep -F '"John"' | cut -d: -f3; }
editors=
for name in 1 2 3 final; do
  "$PROGRAM" shows --sign-off shows/news/$name.txt &
  editors="$editors $!"
done
for editor in $editors; do wait $editor; done
test "$(report)" = ' votes 4, for 3, against 1, offered'
test ! -e shows/news/1.txt.suggestions

# The watcher is held up while a version is signed off, and a machine then writes over it.
kill -STOP $watcher
"$PROGRAM" shows --reopen shows/news/1.txt
"$PROGRAM" shows --sign-off shows/news/monday.txt
echo 'a later run heard nothing like that' > shows/news/monday.txt
kill -CONT $watcher
wait_for grep -q 'monday.txt": signed off' log
wait_for grep -qs "$(sha256sum < shows/news/monday.txt | cut -d' ' -f1)" shows/news/monday.txt.suggestions
test "$(report)" = ' votes 4, for 2, against 1, offered'

kill -TERM $watcher
status=0
wait $watcher || status=$?
test $status = 143  # This is how the shell reports SIGTERM.

# The next run catches up, and it stops if the library is taken away.
machine 1 > shows/news/1.txt
"$PROGRAM" shows --votes 1 2> log &
watcher=$!
wait_for has_votes 3
mv shows elsewhere
status=0
wait $watcher || status=$?
test $status = 1
