#!/bin/sh
# Tests the output and exit codes of the built program, $PROGRAM. It runs in an empty folder.
set -eu

# Runs a command, saves what it prints in the files out and err, and checks its exit code.
expect_exit() {
  expected_code=$1
  shift
  code=0
  "$@" > out 2> err || code=$?
  if [ "$code" != "$expected_code" ]; then
    echo "$*: expected exit code $expected_code, but got $code: $(cat err)"
    exit 1
  fi
}

expect_text() {
  grep -qF -- "$2" "$1" || { echo "expected '$2' in $1, but got: $(cat "$1")"; exit 1; }
}

here=$(dirname "$0")
cp "$here"/../examples/* .

# The README's examples.
expect_exit 0 "$PROGRAM" arm.txt poses.csv --out corrected.txt
expect_text out 'Revealed by the poses (21)'
expect_text corrected.txt 'Not revealed, so kept at nominal (12)'

expect_exit 0 "$PROGRAM" arm.txt poses.csv --out offsets.txt --only offsets
expect_text out 'checking poses, after         0.8903'
expect_text out 'checking poses, nothing held  0.0381'
expect_text offsets.txt 'Held at nominal (24)'

expect_exit 0 "$PROGRAM" arm.txt poses.csv --out checked.txt --check check.csv
expect_text out 'Fitted to 73 poses (80 measurements), and checked on 9 poses'

# A corrected arm can be read again, and the same poses have nothing to add to it.
expect_exit 1 "$PROGRAM" corrected.txt poses.csv --out again.txt
test ! -e again.txt

# Many exact measurements from an independent simulator give its dimensions and its device's frame.
python3 "$here/simulate.py" 10000 0 > exact.csv
expect_exit 0 "$PROGRAM" arm.txt exact.csv -o exact.txt
counted=$(sed -n '1s/.*(\([0-9]*\) measurements).*(\([0-9]*\) measurements).*/\1 + \2/p' out)
test $(($counted)) = 10000 || { echo "expected 10000 measurements, but got $counted"; exit 1; }
tr -s ' ' < exact.txt > squeezed
expect_text squeezed 'x=1800.0000 y=-600.0000 z=350.0000 mm'
expect_text squeezed 'roll=1.0000 pitch=-2.0000 yaw=160.0000 deg'
grep '^[a-z]' squeezed > found
diff - found <<END
revolute j1 theta=0 d=290 a=0.4 alpha=-90 beta=0
revolute j2 theta=-89.7 d=0 a=269.1 alpha=0 beta=0
revolute j3 theta=-0.15 d=0 a=70 alpha=-90.08 beta=0
revolute j4 theta=0 d=303.2 a=0 alpha=90 beta=0
revolute j5 theta=-0.2 d=0 a=0 alpha=-90 beta=0
revolute j6 theta=180 d=72 a=0 alpha=0 beta=0
tool x=60 y=25 z=90.7
END

# Holding what's right costs nothing, and gives the same dimensions.
expect_exit 0 "$PROGRAM" arm.txt exact.csv -o held.txt --hold beta,j1.alpha,j5.a,tool.x
tr -s ' ' < held.txt | grep '^[a-z]' | diff - found

# So does checking on a second file. The home pose, in every tenth row, may be in only one of them.
head -n 5001 exact.csv > range.csv
awk 'NR == 1 || NR > 5001' exact.csv > job.csv
expect_exit 2 "$PROGRAM" arm.txt range.csv -o job.txt --check job.csv
expect_text err 'job.csv:2: this pose is also on line 2 of range.csv'
test ! -e job.txt

awk 'NR == 1 || (NR > 5001 && NR % 10 != 2)' exact.csv > job.csv
expect_exit 0 "$PROGRAM" arm.txt range.csv -o job.txt --check job.csv
expect_text out 'Fitted to 4501 poses (5000 measurements), and checked on 4500 poses'
expect_text job.txt '0.0000 mm after'
tr -s ' ' < job.txt | grep '^[a-z]' | diff - found

# An input isn't overwritten through a link.
ln -s arm.txt link.txt
expect_exit 2 "$PROGRAM" arm.txt poses.csv --out link.txt
cmp arm.txt "$here/../examples/arm.txt"

expect_exit 2 "$PROGRAM" arm.txt missing --out corrected.txt
expect_text err 'no such file or folder'

expect_exit 0 "$PROGRAM" --help
expect_text out usage
expect_text out '--hold LIST'
expect_text out '--only LIST'
expect_text out '--check FILE'
