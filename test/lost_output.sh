#!/bin/sh
# A report that can't be written has to end in exit code 3, and not pass for a success.
set -eu

if [ ! -c /dev/full ]; then
  echo "there's no /dev/full to write to" > "$SKIP_FILE"
  exit 0
fi

echo '{"categories": {"other": {"pays_for": []}}}' > schedule.json
echo '{"category": "other", "parts": []}' > request.json

status=0
"$PROGRAM" schedule.json request.json > /dev/full 2> errors || status=$?
[ "$status" = 3 ]
grep -q '^fee-check: output was lost' errors
