#!/bin/sh
# Tests the output and exit codes of the built program, $PROGRAM. It runs in an empty folder.
set -eu

# Runs a command, saves what it prints in the files out and err, and checks its exit code.
expect_exit() {
  expected_code=$1
  shift
  code=0
  "$@" > out 2> err || code=$?
  if [ "$code" != "$expected_code" ]; then
    echo "$*: expected exit code $expected_code, but got $code: $(cat err)"
    exit 1
  fi
}

expect_text() {
  grep -qF -- "$2" "$1" || { echo "expected '$2' in $1, but got: $(cat "$1")"; exit 1; }
}

printf '1 900\n2 80\n' > in
expect_exit 1 "$PROGRAM" in
expect_text out '1,060'

# A wheat-sized genome with a million rows: 10 billion unique bases at a word depth of 40, a fifth
# of whose words differ, and a tail of one word at each depth, which adds 12.5 billion bases.
awk 'BEGIN {
  errors = 5e10; one_copy = 4e9 * exp(-20); two_copies = 8e9 * exp(-40)
  for (depth = 1; depth <= 1000000; depth++) {
    one_copy *= 20 / depth; two_copies *= 40 / depth
    printf "%d %.0f\n", depth, errors + one_copy + two_copies + 1
    errors /= 10
  }
}' > large
expect_exit 0 "$PROGRAM" < large
expect_text out 'More sequencing: not needed'
tr -d , < out | awk '
  /^Genome size/ { size = $NF }
  /^Word occurrences/ { total = $NF }
  /^  (errors|fitted peaks|high tail)/ { parts += $NF }
  END { exit !(size > 22.48e9 && size < 22.52e9 && total > 9e11 && parts == total) }
' || { cat out; exit 1; }

# An expected size adds its paragraph to that report, and nothing else.
grep . out > plain
expect_exit 0 "$PROGRAM" --expected-size 20000000000 large
expect_text out 'The estimate matches the expected size of 20,000,000,000.'
grep . out | grep -v 'expected size' | diff plain -

# Said to be inbred, its one-copy peak holds the unique words, so it has twice the size.
expect_exit 0 "$PROGRAM" --inbred large
expect_text out 'More sequencing: needed. It takes 50% more reads'
tr -d , < out | awk '
  /^Genome size/ { size = $NF; columns = NF - 3 }
  END { exit !(columns == 1 && size > 44.96e9 && size < 45.04e9) }
' || { cat out; exit 1; }

# Said to be a hexaploid, it has the widest range to fit, and each column still adds up.
expect_exit 0 "$PROGRAM" --ploidy 6 large
expect_text out '  all 6 sets'
tr -d , < out | awk '
  /^Genome size/ { columns = NF - 3 }
  /^Word occurrences/ { total = $NF }
  /^  (errors|fitted peaks|high tail)/ { for (i = 0; i < columns; i++) parts[i] += $(NF - i) }
  END { for (i = 0; i < columns; i++) if (parts[i] != total) exit 1; exit !(total > 9e11) }
' || { cat out; exit 1; }

expect_exit 2 "$PROGRAM" missing
expect_text err 'no such file or folder'

expect_exit 0 "$PROGRAM" --help
expect_text out usage
