#!/bin/sh
# Tests the output and exit codes of the built program, $PROGRAM. It runs in an empty folder.
set -eu

# Runs a command, saves what it prints in the files out and err, and checks its exit code.
expect_exit() {
  expected_code=$1
  shift
  code=0
  "$@" > out 2> err || code=$?
  if [ "$code" != "$expected_code" ]; then
    echo "$*: expected exit code $expected_code, but got $code: $(cat err)"
    exit 1
  fi
}

expect_text() {
  grep -qF -- "$2" "$1" || { echo "expected '$2' in $1, but got: $(cat "$1")"; exit 1; }
}

picture=$(dirname "$0")/samples/page.png
printf 'notebook,leaves,lost\nA,1-2,\n' > catalog.csv
mkdir -p scans/A
for name in 1_1r 2_1v 3_2r 4_2v; do cp "$picture" "scans/A/$name.png"; done
expect_exit 0 "$PROGRAM" catalog.csv scans

# None of these retakes can be read, and the pipe mustn't make the survey wait.
: > scans/A/5_1r.png
mkfifo scans/A/6_1v.png
ln -s 1_1r.png scans/A/7_2r.png
exec 3> scans/A/8_2v.png
cat "$picture" >&3
expect_exit 0 "$PROGRAM" catalog.csv scans
expect_text out '5_1r.png  empty'
expect_text out '6_1v.png  not a regular file'
expect_text out "7_2r.png  a link, which isn't followed"
expect_text out '8_2v.png  still being written'
expect_text out '2v  4_2v.png'

exec 3>&-
expect_exit 0 "$PROGRAM" catalog.csv scans
expect_text out '2v  8_2v.png'

# A name may have any bytes in it, and they mustn't reach the terminal.
cp "$picture" "$(printf 'scans/A/\377\033\n_9_1r.png')"
expect_exit 0 "$PROGRAM" catalog.csv scans
expect_text out '1r  ���_9_1r.png'
expect_exit 0 "$PROGRAM" --csv catalog.csv scans
LC_ALL=C expect_text out "$(printf '"A","1r","placed","9","\377\033')"

rm scans/A/2_1v.png
expect_exit 1 "$PROGRAM" catalog.csv scans
expect_text out '1v  (fetch)'

# A folder with no files is no visit, whatever its date, and nor is a link.
mkdir -p scans/A/2026-01-01/card scans/A/2026-02-30
ln -s 2026-01-01 scans/A/2026-03-01
expect_exit 1 "$PROGRAM" catalog.csv scans
mv out before
expect_exit 1 "$PROGRAM" --visits catalog.csv scans
cmp before out

# Any file makes one, and its name mustn't reach the terminal either.
mkdir "$(printf 'scans/A/2026-01-02\033')"
: > "$(printf 'scans/A/2026-01-02\033/.hidden')"
expect_exit 1 "$PROGRAM" --visits catalog.csv scans
expect_text out '2026-01-02�  0 placed, 0 alternate, 1 unplaced'
mv "$(printf 'scans/A/2026-01-02\033')" "$(printf 'scans/A/2026-01-32\033')"
expect_exit 2 "$PROGRAM" --visits catalog.csv scans
expect_text err '"A/2026-01-32�": its date'

# The largest notebook is surveyed, and a range that couldn't fit in memory is refused.
printf 'notebook,leaves,lost\nA,1-100000,\n' > largest.csv
expect_exit 1 "$PROGRAM" largest.csv scans
expect_text out 'A: 3 of 200000 pages placed'
printf 'notebook,leaves,lost,rescan\nA,1-100000,,1-100000\n' > marked.csv
expect_exit 1 "$PROGRAM" marked.csv scans
expect_text out '1r to 100000v  marked for rescan'
printf 'notebook,leaves,lost\nA,1-40000000000,\n' > mistyped.csv
expect_exit 2 "$PROGRAM" mistyped.csv scans
expect_text err 'line 2: a cell lists more than 100000 leaves'

expect_exit 2 "$PROGRAM" catalog.csv missing
expect_text err 'no such file or folder'

expect_exit 0 "$PROGRAM" --help
expect_text out usage
