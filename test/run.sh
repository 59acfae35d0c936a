#!/bin/sh
# Runs the built program, $PROGRAM, on the demo's folders.
set -eu
cp -R "$(dirname "$0")/../demo/old" "$(dirname "$0")/../demo/new" .

# Runs a command, saves what it prints in the files out and err, and checks its exit code.
expect_exit() {
  expected_code=$1
  shift
  code=0
  "$@" > out 2> err || code=$?
  if [ "$code" != "$expected_code" ]; then
    echo "$*: expected exit code $expected_code, but got $code: $(cat out err)"
    exit 1
  fi
}

expect_text() {
  grep -qF -- "$2" "$1" || { echo "expected '$2' in $1, but got: $(cat "$1")"; exit 1; }
}

# A link mustn't count an edit twice, and a file is never run or changed.
ln -s vat.py old/link.py
ln -s vat.py new/link.py
echo "raise SystemExit(7)" > new/setup.py
cksum old/* new/* > sums

suggestion='return -fx.convert(claim.paid, source=claim.currency, rounding=fx.HALF_UP)'
expect_exit 1 "$PROGRAM" old new
expect_text out '3 supporting edits'
expect_text out 'refunds.py:5'
expect_text out "+ $suggestion"
cksum old/* new/* | diff sums -

# Once the suggestion is taken, it's one more example and nothing is left.
sed "5s/return.*/$suggestion/" old/refunds.py > new/refunds.py
expect_exit 0 "$PROGRAM" old new
expect_text out '4 supporting edits'
expect_text out '0 likely omissions'

# What's left out needn't be Python, or have a name in UTF-8.
mkdir new/attic
latin_1=$(printf 'caf\351')
echo 'print "total"' | tee new/attic/totals.py > "new/${latin_1}_pb2.py"
expect_exit 2 "$PROGRAM" old new
expect_text out '2 files had to be skipped'
for name in '*_pb2.py' "$latin_1*"; do
  expect_exit 0 "$PROGRAM" --exclude attic old new --exclude "$name"
  expect_text out '4 supporting edits'
  test ! -s err
done

expect_exit 2 "$PROGRAM" old missing
expect_text err 'no such file or folder'
mkdir empty links
ln -s ../old/vat.py links/vat.py
for folder in empty links; do
  expect_exit 2 "$PROGRAM" old "$folder"
  expect_text err "$folder: no Python files"
  test ! -s out
done
expect_exit 2 "$PROGRAM" old/vat.py new/vat.py
expect_exit 0 "$PROGRAM" --help
expect_text out usage
expect_text out '--exclude NAME'
