# What the scripts in this folder share. It has no #! line, so it isn't run as a test itself.

# A script can set its own after it has read this file.
thread_counts='1 3 16'

# Takes the exit code that's expected, and then the arguments. It runs the tool on each number of
# threads, and expects the same output and errors from all. Those are left in the files out and err.
run() {
  expected_code=$1
  shift
  echo "jelly $*"
  rm -f first.out first.err
  for threads in $thread_counts; do
    code=0
    "$PROGRAM" "$@" --threads $threads > out 2> noisy.err || code=$?

    # A development build adds a note of Stet's own, which isn't the tool's output.
    sed '/^note: Testing a `require` in .* is slow/d' noisy.err > err
    [ $code = "$expected_code" ] || fail "it exited with $code on $threads threads"
    [ -f first.out ] || { cp out first.out; cp err first.err; }
    diff first.out out && diff first.err err || fail "it's different on $threads threads"
  done
}

# The same, and expects the whole output to be what's on standard input.
expect() {
  cat > expected
  run "$@"
  diff expected out
}

# Takes out or err, and a pattern that the last run has to have left in it.
has() { grep -q -e "$2" "$1" || fail "expected $2 in $1"; }

# Takes some of the explanation that's expected, and then the arguments.
is_refused() {
  reason=$1
  shift
  expect 2 "$@" < /dev/null
  has err "$reason"
}

fail() {
  echo "$1"
  cat out err
  exit 1
}
