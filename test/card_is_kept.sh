#!/bin/sh
# Whatever the shell points at the card file, and however a command ends, the card stays as it was.
set -eu

cat > original <<END
size 4 2
ribs 40 lpi
printer 80 dpi
lens radius 0.42 thickness 1.07 index 1.56
pose first
pose second
END
touch card
ln card hard
ln -s card soft

failures=0
complain() {
  echo "$line: $1"
  failures=$((failures + 1))
}

# Runs the rest of a shell line on a fresh card, and checks the card and the exit code.
expect_kept() {
  line=$2
  code=0
  cat original > card
  sh -c "\"\$0\" $line" "$PROGRAM" > out 2> err || code=$?
  cmp -s card original || complain "the card was changed"
  [ "$code" = "$1" ] || complain "expected exit code $1, but got $code"
}

# Checks a command that would normally exit with $1. $2 says whether it uses standard output.
try_streams() {
  for name in card hard soft "'$PWD/card'" '/dev/stdin < card'; do
    command=$(echo "$3" | sed "s|CARD|$name|")
    for redirect in '>> card' '1<> soft'; do
      if [ "$2" = prints ]; then
        expect_kept 2 "$command $redirect"
        [ "$(cat err)" = 'ribbed: the output would overwrite the card file' ] || complain "$(cat err)"
      else
        expect_kept "$1" "$command $redirect"
      fi
    done

    for redirect in '2>> card' '2<> hard' '>> card 2>&1'; do
      expect_kept 2 "$command $redirect"
    done

    expect_kept "$1" "$command > log 2>&1"
  done
}

try_streams 0 prints 'report CARD'
try_streams 0 prints 'report CARD --help'
try_streams 0 prints 'impose CARD --paper 40x30'
for saver in print 'preview --size 16' 'calibrate --bands 2 --step 1' rays 'impose --paper 40x30'; do
  try_streams 0 quiet "$saver CARD -o picture"
  try_streams 0 prints "$saver CARD -o /dev/stdout"
done

# A refusal, a failed save, and mistakes in the command line.
try_streams 1 quiet 'calibrate CARD -o picture --bands 3 --step 1'
try_streams 1 quiet 'impose CARD -o picture --paper 9x9'
try_streams 3 quiet 'print CARD -o lost/picture'
try_streams 2 quiet 'print CARD'
try_streams 2 quiet 'CARD'

# Another file that the command line names isn't taken for the card.
expect_kept 0 'help report > report'
grep -q usage report || complain 'no help'
expect_kept 2 'print card -o /dev/stdout --wrong > log 2>&1'
grep -q 'unknown option' log || complain 'no message'

# A pipe or a terminal has nothing to spoil, even if the card is read from where the report goes.
line='a pipe'
cat card | "$PROGRAM" report /dev/stdin | grep -q Ghosts || complain 'no report'
line='a terminal'
script -qec '"$PROGRAM" report /dev/stdin' /dev/null < card | grep -q Ghosts || complain 'no report'

# A picture isn't saved under another name for the card.
for name in hard soft "'$PWD/card'"; do
  expect_kept 2 "print card -o $name"
  [ "$(cat err)" = 'ribbed: the output would overwrite the card file' ] || complain "$(cat err)"
done

# A card that's piped in has no name for the command to know it by.
expect_kept 2 'print /dev/stdin -o card < card'
[ "$(cat err)" = 'ribbed: the output would overwrite the card file' ] || complain "$(cat err)"
line='a card that was piped in'
code=0
cat card | "$PROGRAM" print /dev/stdin -o card 2> err || code=$?
cmp -s card original || complain 'the card was changed'
[ "$code $(cat err)" = '2 ribbed: the output would overwrite a card file' ] || complain "$(cat err)"

# No command replaces another card, under any name, even if a stream leads there too.
for saver in print 'preview --size 16' 'calibrate --bands 2 --step 1' \
  'calibrate --bands 2 --step 1 --through 40' rays 'impose --paper 40x30'; do
  for name in card hard soft "'$PWD/card'" 'card >> card' 'hard 1<> card' 'soft 1< card'; do
    expect_kept 2 "$saver original -o $name"
    [ "$(cat err)" = 'ribbed: the output would overwrite a card file' ] || complain "$(cat err)"
  done
done

# A card is found after a gigabyte with no line break.
truncate -s 1G padded
{ echo; cat original; } >> padded
expect_kept 2 'rays card -o padded'
[ "$(cat err)" = 'ribbed: the output would overwrite a card file' ] || complain "$(cat err)"
rm padded

# A redirection is written wherever it leads, even to a log that quotes a card.
"$PROGRAM" print original -o picture 2> err
cat original picture > expected
ln -s /dev/stdout stream
for line in '/dev/stdout >>' '/dev/fd/1 >>' 'stream >>' '/proc/self/fd/1 >>' '/dev/stderr 2>>'; do
  cat original > log
  sh -c "\"\$0\" print original -o $line log" "$PROGRAM" 2> err || complain "$(cat err)"
  head -c "$(wc -c < expected)" log | cmp -s - expected || complain 'the picture was not added'
done

# A named pipe and a device aren't read to see what they hold.
line='a named pipe'
mkfifo pipe
timeout 20 cat pipe > piped &
timeout 20 "$PROGRAM" print original -o pipe 2> err || complain "$(cat err)"
wait $! && cmp -s piped picture || complain 'no picture'
expect_kept 0 'print card -o /dev/null'

# The help and complaints stay out of a card that was pasted with no-break spaces.
sed "s/^/ /; s/ /$(printf '\302\240')/g" original > pasted
cat pasted > original
expect_kept 2 '--help >> card'
expect_kept 2 'print card 2>> card'

[ "$failures" = 0 ] || { echo "$failures failures"; exit 1; }
