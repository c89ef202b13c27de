#!/bin/sh
# Checks that the claims are proved for any program that imports the package. If they only hold for
# the programs in this folder, `stet prove` says so, but still passes.
set -e
if ! command -v stet >/dev/null; then
  echo "stet isn't on the PATH" >"$SKIP_FILE"
  exit 0
fi

report=$(stet prove --thorough 2>&1) || { echo "$report"; exit 1; }
if echo "$report" | grep "that this program passes"; then exit 1; fi
