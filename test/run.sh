#!/bin/sh
# Tests the output and exit codes of the built program, $PROGRAM. It runs in an empty folder.
set -eu

# Runs a command, saves what it prints in the files out and err, and checks its exit code.
expect_exit() {
  expected_code=$1
  shift
  code=0
  "$@" > out 2> err || code=$?
  if [ "$code" != "$expected_code" ]; then
    echo "$*: expected exit code $expected_code, but got $code: $(cat err)"
    exit 1
  fi
}

expect_text() {
  grep -qF -- "$2" "$1" || { echo "expected '$2' in $1, but got: $(cat "$1")"; exit 1; }
}

printf 'wish near: lowest miles\nwish size: acres around 40\nprefer near and size\n' > wishes
printf 'site,miles,acres\nFar,3,40\nNear,1,30\nPoor,2,55\n' > sites
cat > expected <<'END'
Preference: near and size

Layer 1 (unbeaten)
  Far: near 3, size 40
  Near: near 1, size 30

Layer 2
  Poor: near 2, size 55
    loses to Near on near (2 vs 1), size (55 vs 30)
END
expect_exit 0 "$PROGRAM" wishes sites
diff expected out

expect_exit 0 "$PROGRAM" wishes - < sites
diff expected out

expect_exit 1 "$PROGRAM" sites wishes
expect_text err 'sites:1:1: expected'

expect_exit 2 "$PROGRAM" wishes missing
expect_text err 'no such file or folder'

# A report that couldn't be written isn't passed off as a success.
if [ -w /dev/full ]; then
  expect_exit 101 sh -c '"$PROGRAM" wishes sites > /dev/full'
  expect_text err 'the output is incomplete'
fi

expect_exit 0 "$PROGRAM" --help
expect_text out usage
