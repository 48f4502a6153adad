#!/bin/sh
# Runs each command of the built program, $PROGRAM, from a shell. It starts in an empty folder.
set -eu

# Runs a command, saves what it prints in the files out and err, and checks its exit code.
expect_exit() {
  expected_code=$1
  shift
  code=0
  "$@" > out 2> err || code=$?
  if [ "$code" != "$expected_code" ]; then
    echo "$*: expected exit code $expected_code, but got $code: $(cat err)"
    exit 1
  fi
}

expect_text() {
  grep -qF -- "$2" "$1" || { echo "expected '$2' in $1, but got: $(cat "$1")"; exit 1; }
}

cat > in.txt <<'END'
size 5 3
ink   # #101010 #080810 line
paint a #c08040 #403060 hair

drawing A1
#aaaa
#a.aa
#aaaa
END

expect_exit 0 "$PROGRAM" pack in.txt -o in.shot
expect_exit 0 "$PROGRAM" show in.shot
diff in.txt out

expect_exit 0 "$PROGRAM" check in.shot -o copy.shot
expect_text out 'filled  x 2, y 1 (1 pixel): now "hair"'
expect_exit 0 "$PROGRAM" show copy.shot
sed 's/#a\.aa/#aaaa/' in.txt | diff - out

# A sketch that can't be printed is a failed write, and not bad input.
expect_exit 3 sh -c '"$PROGRAM" show in.shot > /dev/full'
expect_text err 'the sketch is incomplete'

expect_exit 2 "$PROGRAM" show missing
expect_text err 'no such file or folder'

expect_exit 0 "$PROGRAM" --help
expect_text out usage
