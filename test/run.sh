#!/bin/sh
# Tests the output and exit codes of the built program, $PROGRAM. It runs in an empty folder.
set -eu

# Runs a command, saves what it prints in the files out and err, and checks its exit code.
expect_exit() {
  expected_code=$1
  shift
  code=0
  "$@" > out 2> err || code=$?
  if [ "$code" != "$expected_code" ]; then
    echo "$*: expected exit code $expected_code, but got $code: $(cat err)"
    exit 1
  fi
}

expect_text() {
  grep -qF -- "$2" "$1" || { echo "expected '$2' in $1, but got: $(cat "$1")"; exit 1; }
}

cat > team <<END
year 2081 = 31 32 31 32 31 30 30 30 29 30 29 31
match 2081-01-01 BS = 2024-04-13 AD
bs 1 = Baisakh, बैशाख
ad 4 = April
END

printf '13 April 2024\n२०८१ बैशाख २ गते\n' > notes
printf '13 April 2024 [BS=2081-01-01]\n२०८१ बैशाख २ गते [AD=२०२४-०४-१४]\n' > expected
expect_exit 0 "$PROGRAM" --setup team notes
diff expected out

echo '1 April 2024' > early
expect_exit 1 "$PROGRAM" --setup team early
diff early out
expect_text err 'early:1: "1 April 2024": outside the table'

expect_exit 2 "$PROGRAM" --setup team missing
expect_text err 'no such file or folder'

expect_exit 0 "$PROGRAM" --help
expect_text out usage

# Notes in another folder are changed in place, and keep their permissions.
mkdir trip
cp notes trip/notes
chmod 600 trip/notes
for run in first second; do
  expect_exit 0 "$PROGRAM" --setup team --write trip/notes
  diff expected trip/notes
done
ls -l trip/notes > out
expect_text out -rw-------
