#!/bin/sh
# `stet prove` still passes when a proof has to assume that the code in a claim returns, as it does
# once a partner's decision builds a Map. This makes that a failure.
set -eu

report=$(stet prove 2>&1) || { echo "$report"; exit 1; }
echo "$report"
echo "$report" | grep -q '^Proved'
if echo "$report" | grep -q '^Assumed'; then
  echo "A proof now rests on an assumption. To see which, run: stet prove -v"
  exit 1
fi
