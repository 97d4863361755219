#!/bin/sh
# Runs test/large_school.py with 50 trainees who have 1,000 reviews of each card. With the usual CPU
# limit, the merge of those worked and its undo got 500. Run this from the top, after `stet build`.
set -e
data=$(mktemp -d)
trap 'rm -rf "$data"' EXIT
TRAINEES=50 REVIEWS_EACH=1000 DATA=$data PORT=${PORT:-8123} PROGRAM=tmp/main \
  kit/bin/with-database python3 test/large_school.py
