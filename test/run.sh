#!/bin/sh
# Tests the output and exit codes of the built program, $PROGRAM. It runs in an empty folder.
set -eu

# Runs a command, saves what it prints in the files out and err, and checks its exit code.
expect_exit() {
  expected_code=$1
  shift
  code=0
  "$@" > out 2> err || code=$?
  if [ "$code" != "$expected_code" ]; then
    echo "$*: expected exit code $expected_code, but got $code: $(cat err)"
    exit 1
  fi
}

expect_text() {
  grep -qF -- "$2" "$1" || { echo "expected '$2' in $1, but got: $(cat "$1")"; exit 1; }
}

echo 'package p; type M int; const Idle M = 0; type T struct{ mode M }' > t.go
expect_exit 1 "$PROGRAM" . T.mode
expect_text out 'Modes with no way out: 1'

# The limits have to let it look beside a file, wherever that is.
mkdir below
echo 'package p; func (t *T) Stop() { t.mode = Idle }' > stop.go
expect_exit 2 "$PROGRAM" t.go T.mode
expect_text err 'stop.go is in the same package'
(cd below && expect_exit 2 "$PROGRAM" ../t.go T.mode && expect_text err 'stop.go is in the same package')

ln -s ../t.go below/t.go
expect_exit 2 "$PROGRAM" below T.mode
expect_text err 'access is denied'

example=$(dirname "$0")/../example
expect_exit 1 "$PROGRAM" "$example" Thermostat.mode --design "$example/design.txt"
sed -n '/^Forbidden/,$p' out > findings
diff findings - <<'END'
Forbidden transitions: 1
  Heating  -> Cooling  thermostat.go:72 via thermostat.go:54  when t.isRunning()

Missing transitions: 1
  Fault -> Off

Modes with no way out: 1
  Fault
END

# README.md shows that whole report, and one row of the brief one.
readme=$example/../README.md
sed -n '/^Modes: /,/^```/p' "$readme" | sed '$d' | diff out -
expect_exit 1 "$PROGRAM" "$example" Thermostat.mode --brief
grep -F ' ways)' "$readme" > row
grep -F ' ways)' out | diff row -

expect_exit 2 "$PROGRAM" missing T.mode
expect_text err 'no such file or folder'

expect_exit 0 "$PROGRAM" --help
expect_text out usage
expect_text out --brief
