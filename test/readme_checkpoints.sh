#!/bin/sh
# Builds README.md's checkpoint example as a user would, and checks that it can always resume.
set -e
if ! command -v stet >/dev/null; then
  echo "stet isn't on the PATH" >"$SKIP_FILE"
  exit 0
fi

package=$PWD
file=search.checkpoints
work=$(mktemp -d)
trap 'wait; rm -rf "$work"' EXIT
cd "$work"

fail() {
  echo "$situation: it should be that $1"
  cat out log
  exit 1
}

# build NAME builds src/main.stet.
build() {
  { stet needs src/main.stet --fix && stet build src/main.stet -o "$1"; } >log 2>&1 || {
    cat log
    exit 1
  }
}

# finishes NAME OUTPUT PROBLEM checks that a run prints that, and reports just that problem, if any.
finishes() {
  "./$1" >out 2>log || fail "the run finishes"
  [ "$(cat out)" = "$2" ] || fail "it prints \"$2\""
  if [ -z "$3" ]; then
    [ ! -s log ] || fail "it reports no problem"
  else
    grep -q "$3" log || fail "it says \"$3\""
  fi
}

# refuses NAME checks that a run stops with an error, and leaves the file alone.
refuses() {
  cp $file before
  if "./$1" >out 2>log; then fail "the run stops"; fi
  grep -q "the checkpoint at byte 0" log || fail "it says why it stopped"
  cmp -s before $file || fail "the file is unchanged"
}

size_of() { echo $(($(wc -c <"$1"))); }

# zero_from OFFSET turns the rest of the file to zeros.
zero_from() {
  { head -c "$1" $file; head -c $(($(size_of $file) - $1)) /dev/zero; } >zeroed
  mv zeroed $file
}

stet new . tool empty >/dev/null 2>&1
stet add "$package" local/treestore >/dev/null 2>&1
sed -n '/^## Checkpoints/,/^```$/p' "$package/README.md" | sed '1,/^```stet/d; $d' >example
cp example src/main.stet
build search

situation="two runs at once"
./search >first 2>log &
./search >out 2>log || fail "the second run finishes"
wait $! || fail "the first run finishes"
[ "$(cat first out)" = "$(printf '8000000 states\n8000000 states')" ] || fail "both find every state"
finishes search "8000000 states"

situation="zeros at the file's end"
zero_from $(($(size_of $file) - 4096))
finishes search "8000000 states" "is unreadable"
finishes search "8000000 states"

situation="a file that's no checkpoint"
printf 'hello there, not a checkpoint' >$file
refuses search

# The rest is of a search of 8,000 states, which also says where it resumes.
awk '{ sub(/199/, "19"); sub(/1_000_000/, "1000"); print }
  /= resume\(file\)/ { print "  Console.print(\"from {next}\")" }' example >src/main.stet
build small
from() { printf 'from %s\n8000 states' $(($1 * 1000)); }

situation="an empty folder"
rm $file
finishes small "$(from 0)"
cp $file whole
offsets="$(grep -abo treestr whole | cut -d: -f1) $(size_of whole)"

# Runs take turns, so the file ends up as one run alone leaves it, wherever they start.
for size in $offsets; do
  situation="six runs at once, from byte $size"
  head -c "$size" whole >$file
  runs=
  for _ in 1 2 3 4 5 6; do
    ./small >out 2>log &
    runs="$runs $!"
  done

  for run in $runs; do wait "$run" || fail "each run finishes"; done
  cmp -s whole $file || fail "the file is as one run leaves it"
done

# Each checkpoint is spoiled in each way. `good` counts those before it.
good=0
set -- $offsets
[ $# = 9 ] || fail "there are eight checkpoints"
while [ $# -gt 1 ]; do
  start=$1 end=$2
  for damage in cut_header cut_body zeros_for_header zeros_for_body changed_byte misplaced; do
    situation="$damage after $good checkpoints"
    cp whole $file
    problem="at byte $start is unreadable"
    case $damage in
      cut_header) head -c $((start + 20)) whole >$file; problem= ;;
      cut_body) head -c $((end - 1)) whole >$file; problem= ;;
      zeros_for_header) zero_from "$start" ;;
      zeros_for_body) zero_from $((start + 100)) ;;
      changed_byte) printf x | dd of=$file bs=1 seek=$((start + 64)) conv=notrunc 2>/dev/null ;;
      misplaced)
        # The first checkpoint comes again, or else is missing.
        { head -c "$start" whole; tail -c +$((good == 0 ? end + 1 : 1)) whole; } >$file
        problem="at byte $start is out of order"
        ;;
    esac

    if [ $good = 0 ] && [ -n "$problem" ]; then
      refuses small
    else
      finishes small "$(from $good)" "$problem"
      cmp -s whole $file || fail "the file is as an unbroken run leaves it"
    fi
  done

  good=$((good + 1))
  shift
done
