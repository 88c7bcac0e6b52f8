#!/bin/sh
# Tests the built program, $PROGRAM, on real files. It runs in an empty folder.
set -eu

mkdir -p shows/news
echo 'here is Jon with the news' > shows/news/1.txt
echo 'goodbye from Jon' > shows/news/2.txt
"$PROGRAM" shows --votes 1 --once
sed -i s/Jon/John/ shows/news/1.txt
"$PROGRAM" shows --votes 1 --once
grep -qF '1:14: "Jon" -> "John" (1 episode)' shows/news/2.txt.suggestions
grep -q "$(sha256sum < shows/news/2.txt | cut -d' ' -f1)" shows/news/2.txt.suggestions

# A file that's open for writing isn't read.
exec 3>> shows/news/2.txt
"$PROGRAM" shows --votes 1 --once 2> log || test $? = 1
grep -q 'news/2.txt.*busy' log
test ! -e shows/news/2.txt.suggestions
exec 3>&-

# A link in the place of a suggestions file doesn't lead a write into a transcript.
ln -f shows/news/1.txt shows/news/2.txt.suggestions
"$PROGRAM" shows --votes 1 --once
ln -sf 1.txt shows/news/2.txt.suggestions
"$PROGRAM" shows --votes 1 --once 2> log || test $? = 1
grep -q 'link' log
test "$(cat shows/news/1.txt)" = 'here is John with the news'
