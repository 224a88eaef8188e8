#!/bin/sh
# Tests the output and exit codes of the built program, $PROGRAM. It runs in an empty folder.
set -eu

# Runs a command, saves what it prints in the files out and err, and checks its exit code.
expect_exit() {
  expected_code=$1
  shift
  code=0
  "$@" > out 2> err || code=$?
  if [ "$code" != "$expected_code" ]; then
    echo "$*: expected exit code $expected_code, but got $code: $(cat err)"
    exit 1
  fi
}

expect_text() {
  grep -qF -- "$2" "$1" || { echo "expected '$2' in $1, but got: $(cat "$1")"; exit 1; }
}

cp -R "$(dirname "$0")/../sample" books

expect_exit 0 "$PROGRAM" demand books
expect_text out 'H3,0,0,,'

expect_exit 0 "$PROGRAM" plan books --date 2027-01-08 --print-run 560 --bundle 25 --reserve 10
expect_text out 'Allocated 550 + reserve 10 = print run 560'

expect_exit 2 "$PROGRAM" plan books --date 2027-01-08 --print-run 560 --bundle 0
expect_text err '--bundle'

expect_exit 2 "$PROGRAM" demand missing
expect_text err 'no such file or folder'

# A file that may be absent still has to be readable if it's there. Only a plan reads it.
echo 'agent,from,to,minimum,maximum,van,capacity' > outside.csv
for name in limits.csv vans.csv; do
  for make in mkdir mkfifo 'ln -s nowhere.csv' 'ln -s ../outside.csv'; do
    $make "books/$name"
    expect_exit 2 "$PROGRAM" plan books --date 2027-01-08 --print-run 550 --bundle 25
    expect_text err "$name"
    expect_exit 0 "$PROGRAM" demand books
    rm -r "books/$name"
  done
done

# Nothing may have one of those names with other capitals, whatever it is.
for name in Limits.csv vans.CSV; do
  for make in touch mkdir 'ln -s nowhere.csv'; do
    $make "books/$name"
    expect_exit 2 "$PROGRAM" plan books --date 2027-01-08 --print-run 550 --bundle 25
    expect_text err "$name"
    expect_exit 0 "$PROGRAM" demand books
    rm -r "books/$name"
  done
done

if [ -w /dev/full ]; then
  for command in 'demand books' 'plan books --date 2027-01-08 --print-run 550 --bundle 25'; do
    expect_exit 3 sh -c "\"\$PROGRAM\" $command > /dev/full"
    expect_text err 'the output is incomplete'
  done
fi

expect_exit 0 "$PROGRAM" --help
expect_text out usage
