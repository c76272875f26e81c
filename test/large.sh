#!/bin/sh
# Runs the built program, $PROGRAM, on far more notes than a team writes.
set -eu

# Takes the command's brackets out of the file `expected`, to make the file `notes`.
strip_brackets() {
  sed 's/ \[[^]]*\]//g' expected > notes
}

# Checks that the program prints `expected` for the file $1, with $2 flags and their exit code.
expect_output() {
  code=0
  "$PROGRAM" --setup team "$1" > out 2> flags || code=$?
  cmp expected out
  [ "$(wc -l < flags)" -eq "$2" ]
  [ "$code" -eq "$(($2 > 0))" ]
}

# Checks that the program puts back just the brackets of `expected`, with no flags.
expect_settled() {
  strip_brackets
  expect_output notes 0
}

cat > team <<END
year 2081 = 31 32 31 32 31 30 30 30 29 30 29 31
match 2081-01-01 BS = 2024-04-13 AD
ad 4 = April
END

# 200,000 entries, which all take their year from the first.
awk 'BEGIN {
  for (i = 0; i < 200000; i++) {
    day = int(i / 12000)
    printf "%d April%s [BS=2081-01-%02d]: counted 14 goats\n", 13 + day, i ? "" : " 2024", 1 + day
  }
}' > expected
strip_brackets
for run in first second; do
  "$PROGRAM" --setup team --write notes
  cmp expected notes
done

# One line of a million measurements, and then a date.
awk 'BEGIN { for (i = 0; i < 1000000; i++) printf "1.2 "; print "13 April 2024" }' > notes
"$PROGRAM" --setup team notes > out
[ "$(tail -c 16 out)" = "[BS=2081-01-01]" ]

# One line of 100,000 dates, each of which looks along it for a partner and a damaged bracket.
awk 'BEGIN { for (i = 0; i < 100000; i++) printf "13 April 2024 [BS=2081-01-01]; 12/20; " }' > expected
expect_settled

# One line of 100,000 dates, each of which looks along it for a year.
awk 'BEGIN {
  printf "13 April 2024 [BS=2081-01-01]"
  for (i = 0; i < 100000; i++) printf ", 14 April [BS=2081-01-02]"
}' > expected
expect_settled

# 200,000 entries, half of which step back. Their rival years mustn't pile up without limit.
awk 'BEGIN {
  print "30 April 2024 [BS=2081-01-18]"
  for (i = 0; i < 100000; i++) print "14 April\n30 April"
}' > expected
expect_output expected 200000

# 210,000 short entries and ranges, which take their year from the last entry.
awk 'BEGIN {
  print "## 16 April [BS=2081-01-04]"
  for (i = 0; i < 70000; i++) {
    print "## Tue 16 [BS=2081-01-04]"
    print "## 4-5 गते [AD=2024-04-16..2024-04-17]"
    print "## 16 तारिख [BS=2081-01-04]"
  }
  print "## 17 April 2024 [BS=2081-01-05]"
}' > expected
expect_settled

# One sentence of 100,000 short dates, each of which has to know if it names another month.
awk 'BEGIN {
  print "## 16 April 2024 [BS=2081-01-04]"
  for (i = 0; i < 100000; i++) printf "meeting 5 गते [AD=2024-04-17], "
}' > expected
expect_settled

# 100,000 entries with a span and a block, and then as many fences that are never closed.
awk 'BEGIN {
  print "13 April 2024 [BS=2081-01-01]"
  for (i = 0; i < 100000; i++) {
    print "14 April [BS=2081-01-02]: ran `export 2024-04-20`\n```\n2021-06-01 flow 3.2\n```"
  }
  for (i = 0; i < 100000; i++) print "```text\n15 April [BS=2081-01-03]"
}' > expected
expect_settled

# One line of 150,000 spans, each of which may be the counterpart of the date beside it.
awk 'BEGIN {
  for (i = 0; i < 50000; i++) {
    printf "13 April 2024 (`2081-01-01`); 14 April 2024 [BS=2081-01-02], `2081-01-09`; "
    printf "15 April 2024 (`2081-01-09`); "
  }
}' > expected
strip_brackets
expect_output expected 50000

# One sentence of 50,000 lines, each with a year, a date, and a pair with the writer's own bracket.
awk 'BEGIN {
  print "## 13 April 2024 [BS=2081-01-01]"
  for (i = 0; i < 50000; i++) {
    print "so in 2024 we go on 14 April [BS=2081-01-02] or else 15 April \"[BS=2081-01-03]\""
  }
}' > expected
expect_settled

# 50,000 memories, each of which gets the date in its prose flagged.
awk 'BEGIN {
  print "## 13 April 2025 [BS=2081-12-31]"
  for (i = 0; i < 50000; i++) print "- 14 April 2024 [BS=2081-01-02]: flood. We go on 20 April."
}' > expected
expect_output expected 50000
