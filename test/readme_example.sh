#!/bin/sh
# Builds README.md's checkpoint example as a user would, and checks that it can always resume.
set -e
if ! command -v stet >/dev/null; then
  echo "stet isn't on the PATH" >"$SKIP_FILE"
  exit 0
fi

package=$PWD
file=search.checkpoints
work=$(mktemp -d)
trap 'wait; rm -rf "$work"' EXIT
cd "$work"

fail() {
  echo "$situation: it should be that $1"
  cat out log
  exit 1
}

# build NAME builds src/main.stet.
build() {
  { stet needs src/main.stet --fix && stet build src/main.stet -o "$1"; } >log 2>&1 || {
    cat log
    exit 1
  }
}

# finishes NAME OUTPUT PROBLEM checks that a run prints that, and reports just that problem, if any.
finishes() {
  "./$1" >out 2>log || fail "the run finishes"
  [ "$(cat out)" = "$2" ] || fail "it prints \"$2\""
  if [ -z "$3" ]; then
    [ ! -s log ] || fail "it reports no problem"
  else
    grep -q "$3" log || fail "it says \"$3\""
  fi
}

# refuses NAME checks that a run stops with an error, and leaves the file alone.
refuses() {
  cp $file before
  if "./$1" >out 2>log; then fail "the run stops"; fi
  grep -q "the checkpoint at byte 0" log || fail "it says why it stopped"
  cmp -s before $file || fail "the file is unchanged"
}

size_of() { echo $(($(wc -c <"$1"))); }

# zero_from OFFSET turns the rest of the file to zeros.
zero_from() {
  { head -c "$1" $file; head -c $(($(size_of $file) - $1)) /dev/zero; } >zeroed
  mv zeroed $file
}

stet new . tool empty >/dev/null 2>&1
stet add "$package" local/treestore >/dev/null 2>&1
sed -n '/^## Checkpoints/,/^```$/p' "$package/README.md" | sed '1,/^```stet/d; $d' >example
cp example src/main.stet
build search

situation="two runs at once"
./search >first 2>log &
./search >out 2>log || fail "the second run finishes"
wait $! || fail "the first run finishes"
[ "$(cat first out)" = "$(printf '8000000 states\n8000000 states')" ] || fail "both find every state"
finishes search "8000000 states"

situation="zeros at the file's end"
zero_from $(($(size_of $file) - 4096))
finishes search "8000000 states" "is unreadable"
finishes search "8000000 states"

situation="a file that's no checkpoint"
printf 'hello there, not a checkpoint' >$file
refuses search
