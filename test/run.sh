#!/bin/sh
# Tests the built program, $PROGRAM, on real files. It runs in an empty folder.
set -eu

mkdir -p shows/news
echo 'here is Jon with the news' > shows/news/1.txt
echo 'goodbye from Jon' > shows/news/2.txt
"$PROGRAM" shows --votes 1 --once
sed -i s/Jon/John/ shows/news/1.txt
"$PROGRAM" shows --votes 1 --once
grep -qF '1:14: "Jon" -> "John" (1 episode)' shows/news/2.txt.suggestions
grep -q "$(sha256sum < shows/news/2.txt | cut -d' ' -f1)" shows/news/2.txt.suggestions

# A FILE may be any path to a transcript, through linked folders too, but not a link or a pipe.
ln -s shows library
ln -s 2.txt shows/news/link.txt
mkfifo shows/news/pipe.txt
for file in shows/news/link.txt shows/news/pipe.txt; do
  status=0
  "$PROGRAM" shows --sign-off shows/news/2.txt $file 2> log || status=$?
  test $status = 1
  grep -qF $file log
done
test "$("$PROGRAM" library/ --sign-off "$PWD/shows/news/2.txt")" = "signed off $PWD/shows/news/2.txt"
test ! -e shows/news/2.txt.suggestions
test "$(cd library/news && "$PROGRAM" .. --reopen 2.txt)" = 'reopened 2.txt'
test -e shows/news/2.txt.suggestions

# A file that's open for writing isn't read, or signed off.
exec 3>> shows/news/2.txt
"$PROGRAM" shows --votes 1 --once 2> log || test $? = 1
grep -q 'news/2.txt.*busy' log
test ! -e shows/news/2.txt.suggestions
if "$PROGRAM" shows --sign-off shows/news/2.txt 2> log; then exit 1; fi
grep -q 'news/2.txt.*busy' log
exec 3>&-

# A link in the place of a suggestions file doesn't lead a write into a transcript.
ln -f shows/news/1.txt shows/news/2.txt.suggestions
"$PROGRAM" shows --votes 1 --once
ln -sf 1.txt shows/news/2.txt.suggestions
"$PROGRAM" shows --votes 1 --once 2> log || test $? = 1
grep -q 'link' log
test "$(cat shows/news/1.txt)" = 'here is John with the news'
