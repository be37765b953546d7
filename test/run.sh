#!/bin/sh
# Tests the output and exit codes of the built program, $PROGRAM. It runs in an empty folder.
set -eu

# Runs a command, saves what it prints in the files out and err, and checks its exit code.
expect_exit() {
  expected_code=$1
  shift
  code=0
  "$@" > out 2> err || code=$?
  if [ "$code" != "$expected_code" ]; then
    echo "$*: expected exit code $expected_code, but got $code: $(cat err)"
    exit 1
  fi
}

expect_text() {
  grep -qF -- "$2" "$1" || { echo "expected '$2' in $1, but got: $(cat "$1")"; exit 1; }
}

# Checks a picture's width and height, and that the file has just that many pixels.
expect_ppm() {
  size=$(head -n 2 "$1" | tail -n 1)
  [ "$size" = "$2 $3" ] || { echo "expected $1 to be $2 by $3, but got $size"; exit 1; }
  [ "$(wc -c < "$1")" -eq $(($(head -n 3 "$1" | wc -c) + 3 * $2 * $3)) ]
}

# Prints a card's settings, given its size, dpi, viewer's distance and lens's thickness. Its ribs
# are the acrobat's.
settings() {
  echo "size $1"
  echo 'ribs 40.05 lpi'
  echo "lens radius 0.42 thickness $4 index 1.56"
  echo "printer $2 dpi"
  echo "viewer distance $3 eyes 63"
}

cp "$(dirname "$0")/../examples/acrobat.card" card
sed -n '/^color/,$p' card > acrobat_drawing
expect_text acrobat_drawing 'pose ta_da'

expect_exit 0 "$PROGRAM" report card
expect_text out '29.9625 columns'

expect_exit 0 "$PROGRAM" print card -o print.ppm
expect_ppm print.ppm 4704 3308

# Prints some dots of one row of a picture, given the first one's column and row, and how many.
dots_of() {
  width=$(head -n 2 "$1" | tail -n 1 | cut -d ' ' -f 1)
  tail -c +$(($(head -n 3 "$1" | wc -c) + 3 * ($3 * width + $2) + 1)) "$1" | head -c $((3 * $4))
}

expect_exit 0 "$PROGRAM" impose card --paper 287x200 -o paper.ppm
expect_ppm paper.ppm 13559 9448
for y in 0 2000 3307; do
  dots_of print.ppm 0 $y 4704 > row
  for left in 1824 7031; do
    for top in 1179 4961; do dots_of paper.ppm $left $((top + y)) 4704 | cmp - row; done
  done
done
rm paper.ppm

expect_exit 0 "$PROGRAM" preview card -o preview.ppm
expect_ppm preview.ppm 1832 1416

expect_exit 0 "$PROGRAM" calibrate card -o calibration.ppm
expect_ppm calibration.ppm 5752 4727

expect_exit 0 "$PROGRAM" rays card -o rays.svg --tilt 19.5
expect_text rays.svg '8. ta_da'

# The widest card on the finest printer, through a pipe. Its 3,153 ribs end at column 787,265.9.
{ settings '2000 0.254' 10000 2000 1.07; cat acrobat_drawing; } > wide
bytes=$("$PROGRAM" print wide -o /dev/stdout 2> err | wc -c)
expect_text err '787266 x 100 dots'
[ "$bytes" -eq $((18 + 3 * 787266 * 100)) ]
expect_exit 0 "$PROGRAM" preview wide -o wide.ppm

# The same print's far edge. Its last rib is from 1999.193508 mm on the card, and 787,016.2 columns.
edge_card() {
  settings '2000 0.254' 10000 2000 1.07
  cat <<END
$1
  rect #ff0000 0 0 2000 1
  rect #0000ff 1999.193508 0 1 1
pose second
  rect #00ff00 0 0 2000 1
END
}

# Prints the runs of color in this many dots at the end of a card's print.
last_runs() {
  "$PROGRAM" print "$1" -o /dev/stdout 2> err | tail -c $((3 * $2)) |
    od -An -v -tx1 | tr -d ' \n' | fold -w 6 | uniq -c | tr -s ' \n' ' '
}

edge_card 'pose first' > edge
runs=$(last_runs edge 376)
[ "$runs" = ' 1 00ff00 125 ff0000 125 00ff00 125 0000ff ' ] || { echo "the far edge: $runs"; exit 1; }

# With holds of 100 and 1, the last two strips meet at 787,018.7 columns.
edge_card 'pose first hold 100' > held
runs=$(last_runs held 251)
[ "$runs" = ' 1 ff0000 3 00ff00 247 0000ff ' ] || { echo "the far edge, with holds: $runs"; exit 1; }

# The most poses that a card may have, nearly all with the longest hold.
{ cat held; seq -f 'pose %.0f hold 100' 999998; } > crowded
expect_exit 1 "$PROGRAM" report crowded
expect_text err '1/99999901 of it. That takes 4004996036 dpi or more'
echo 'pose one_more' >> crowded
expect_exit 2 "$PROGRAM" report crowded
expect_text err 'over a million poses'

# The largest paper on the finest printer, with the smallest card and the widest.
{ settings '0.64 0.001' 10000 2000 1.07; cat acrobat_drawing; } > speck
expect_exit 0 "$PROGRAM" impose speck --paper 2000x2000 --bleed 0
expect_text out '787401 x 787401 dots'
expect_text out '285 across and 331 down'
expect_exit 1 "$PROGRAM" impose wide --paper 2000x2000 --bleed 20
expect_text err 'That takes 2056x57 or more'
expect_exit 3 sh -c '"$0" impose speck --paper 2000x2000 > /dev/full' "$PROGRAM"

{ settings '100 70' 300 600 1.07; cat acrobat_drawing; } > coarse
expect_exit 1 "$PROGRAM" print coarse -o coarse.ppm
expect_text err 'That takes 321 dpi or more'
[ ! -e coarse.ppm ]

# A print that's stopped while it's being saved.
mkdir stopped
{ settings '600 600' 1200 600 1.07; cat acrobat_drawing; } > poster
"$PROGRAM" print poster -o stopped/print.ppm 2> err &
while [ -z "$(ls -A stopped)" ] && kill -0 $!; do sleep 0.01; done
kill -TERM $!
expect_exit 143 wait $!
[ -z "$(ls -A stopped)" ] || { echo "a stopped print left $(ls -A stopped)"; exit 1; }

# A warning that names scores of poses is one whole line, and a report that's lost has none.
settings '3 3' 10000 600 0.7 > blurred
seq -f 'pose the_acrobat_in_midair_%g' 240 >> blurred
expect_exit 0 "$PROGRAM" report blurred
names=$(tail -n 240 out | awk -v name=the_acrobat_in_midair_ '$2 != name NR || (NR > 1 && $1 + 0 <= above) {
  printf "%s", comma name NR; comma = ", "
} { above = $1 + 0 }')
[ "${#names}" -gt 2000 ]
echo "ribbed: warning: the lens doesn't show these poses in turn: $names" | cmp - err
expect_exit 3 sh -c '"$0" report blurred > /dev/full' "$PROGRAM"
if grep warning err; then exit 1; fi

expect_exit 2 "$PROGRAM" report missing
expect_text err 'no such file or folder'

expect_exit 0 "$PROGRAM" --help
expect_text out usage
