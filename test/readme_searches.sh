#!/bin/sh
# Runs README.md's first search, and the one with labels, by the commands that it gives, and checks
# that each prints what it shows.
set -e
if ! command -v stet >/dev/null; then
  echo "stet isn't on the PATH" >"$SKIP_FILE"
  exit 0
fi

package=$PWD
work=$(mktemp -d)
trap 'rm -rf "$work"' EXIT
cd "$work"

# block SECTION LANGUAGE N prints the section's Nth block of code in that language.
block() {
  awk -v heading="## $1" -v fence='```'"$2" -v wanted="$3" '
    /^## / { is_in_section = $0 == heading }
    /^```/ { is_in_block = is_in_section && $0 == fence && ++count == wanted; next }
    is_in_block' "$package/README.md"
}

first="Your first search"
eval "$(block "$first" sh 1 | sed 's/DIR/"$package"/')"
for section in "$first" Labels; do
  block "$section" stet 1 >src/main.stet
  block "$section" text 1 >"$work/shown"
  [ -s "$work/shown" ] || { echo "$section shows no output"; exit 1; }
  eval "$(block "$first" sh 2)" >"$work/printed"
  diff "$work/shown" "$work/printed"
done
