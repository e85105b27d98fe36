#!/bin/sh
# Tests the output and exit codes of the built program, $PROGRAM. It runs in an empty folder.
set -eu

# Runs a command, saves what it prints in the files out and err, and checks its exit code.
expect_exit() {
  expected_code=$1
  shift
  code=0
  "$@" > out 2> err || code=$?
  if [ "$code" != "$expected_code" ]; then
    echo "$*: expected exit code $expected_code, but got $code: $(cat err)"
    exit 1
  fi
}

expect_text() {
  grep -qF -- "$2" "$1" || { echo "expected '$2' in $1, but got: $(cat "$1")"; exit 1; }
}

# Runs the program on the three files below, with any other options.
run_with_inputs() {
  "$PROGRAM" --meter meter.csv --reference reference.csv --zones zones.json "$@"
}

printf 'solution,time,value\nS1,2027-01-07 09:00,110\n' > meter.csv
printf 'solution,time,value\nS1,2027-01-07 09:01,100\n' > reference.csv
echo '{"unit": "mg/dL", "zones": [{"name": "A", "polygons": [[[0, 0], [200, 160], [200, 240]]]}]}' > zones.json

expect_exit 0 run_with_inputs
expect_text out '</svg>'

# An input may be a pipe, and so may an output.
cat meter.csv | "$PROGRAM" --meter /dev/stdin --reference reference.csv --zones zones.json \
  -o chart.svg --pairs /dev/stdout | cat > piped
expect_text piped 'S1,2,110,2,100,in zone,A'
expect_text chart.svg '</svg>'

# The logs may be two pipes, but not one.
cat meter.csv | {
  cat reference.csv | expect_exit 0 "$PROGRAM" --meter /dev/fd/3 --reference /dev/stdin --zones zones.json
} 3<&0
cat meter.csv | expect_exit 2 "$PROGRAM" --meter /dev/stdin --reference /dev/fd/0 --zones zones.json
expect_text err 'the two logs are the same file'

ln -s meter.csv link.csv
expect_exit 2 run_with_inputs -o link.csv
expect_text err 'would overwrite meter.csv'

# A save follows a link, even to a file that's yet to be made.
ln -s results latest
expect_exit 2 run_with_inputs -o latest --pairs results
expect_text err 'results would overwrite latest'

# A chart that's printed is an output too, and expect_exit sends it to the file out.
expect_exit 2 run_with_inputs --pairs out
expect_text err 'out would overwrite standard output'

# The criteria and the verdict follow the same rules as the other files.
echo '{"criteria": [{"name": "In A", "zone": "A", "percent": 95}]}' > criteria.json
cat criteria.json | run_with_inputs --criteria /dev/stdin -o chart.svg --verdict /dev/stdout | cat > piped
expect_text piped 'In A,,1,1,0,100.0%,pass'
ln -s criteria.json link.json
expect_exit 2 run_with_inputs --criteria criteria.json --verdict link.json
expect_text err 'would overwrite criteria.json'
expect_exit 2 run_with_inputs --criteria criteria.json --verdict /dev/stdout
expect_text err 'would overwrite standard output'

# Outputs can share a device, as they do a terminal.
run_with_inputs --pairs /dev/null > /dev/null

expect_exit 2 "$PROGRAM" --meter missing --reference reference.csv --zones zones.json
expect_text err 'no such file or folder'

expect_exit 0 "$PROGRAM" --help
expect_text out usage
