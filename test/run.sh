#!/bin/sh
# Tests the output and exit codes of the built program, $PROGRAM. It runs in an empty folder.
set -eu

# Runs a command, saves what it prints in the files out and err, and checks its exit code.
expect_exit() {
  expected_code=$1
  shift
  code=0
  "$@" > out 2> err || code=$?
  if [ "$code" != "$expected_code" ]; then
    echo "$*: expected exit code $expected_code, but got $code: $(cat err)"
    exit 1
  fi
}

expect_text() {
  grep -qF -- "$2" "$1" || { echo "expected '$2' in $1, but got: $(cat "$1")"; exit 1; }
}

cat > tests.csv <<END
id,microscope,time,lamp,lens,filter,detector,result
T1,north,$(TZ=UTC-12 date '+%Y-%m-%d %H:%M'),led,40x,gfp,cam,fail
END

# Times are local, so a test that has just been run in the far east is in the future elsewhere.
expect_exit 1 env TZ=UTC0 "$PROGRAM" add --tests tests.csv
expect_text err 'tests.csv:2: the time is in the future'
expect_exit 0 env TZ=UTC-12 "$PROGRAM" add --tests tests.csv
expect_exit 0 "$PROGRAM" status
expect_text out '4 suspects'

expect_exit 2 "$PROGRAM" add --tests missing
expect_text err 'no such file or folder'

expect_exit 0 "$PROGRAM" --help
expect_text out usage
