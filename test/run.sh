#!/bin/sh
# Tests the output and exit codes of the built program, $PROGRAM. It runs in an empty folder.
set -eu

# Runs a command, saves what it prints in the files out and err, and checks its exit code.
expect_exit() {
  expected_code=$1
  shift
  code=0
  "$@" > out 2> err || code=$?
  if [ "$code" != "$expected_code" ]; then
    echo "$*: expected exit code $expected_code, but got $code: $(cat err)"
    exit 1
  fi
}

expect_text() {
  grep -qF -- "$2" "$1" || { echo "expected '$2' in $1, but got: $(cat "$1")"; exit 1; }
}

cat > group.json <<'END'
{
  "rules": {"ownership": {"more_than": 50}, "compensation": {"percent_of_loss": 10}},
  "companies": [
    {"name": "P", "periods": [{"from": "2025-01-01", "to": "2025-12-31", "result": 900, "tax_rate": 25}]},
    {"name": "S", "periods": [{"from": "2025-01-01", "to": "2025-12-31", "result": -365, "tax_rate": 25}]}
  ],
  "holdings": [{"owner": "P", "company": "S", "percent": 51, "from": "2025-12-01"}]
}
END

expect_exit 0 "$PROGRAM" schedule group.json
expect_text out 'Tax saved: 7.75'

expect_exit 0 "$PROGRAM" schedule - --json < group.json
expect_text out '"compensation": 3.10'

echo '{}' > empty.json
expect_exit 1 "$PROGRAM" schedule empty.json

expect_exit 2 "$PROGRAM" schedule missing
expect_text err 'no such file or folder'

expect_exit 3 sh -c '"$PROGRAM" schedule group.json > /dev/full'
expect_text err 'the output is incomplete'

expect_exit 0 "$PROGRAM" --help
expect_text out usage
