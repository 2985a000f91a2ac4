#!/bin/sh
# The built server doesn't start with a join code that's too short, even an empty one.
for code in "" short; do
  said=$(JOIN_CODE="$code" timeout 30 "$PROGRAM" 2>&1)
  ended="$? $(echo "$said" | head -n 1)"  # A test build adds a trace after the message.
  if [ "$ended" != "2 error: JOIN_CODE: must have at least 16 bytes" ] || [ -e data ]; then
    echo "with JOIN_CODE='$code', it ended with $ended" >&2
    exit 1
  fi
done
