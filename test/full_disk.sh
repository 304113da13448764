#!/bin/sh
# Output that's lost has to end in exit code 3, or a script would draw a map from half a table.
if [ ! -w /dev/full ]; then
  echo "this system has no device that's always full" > "$SKIP_FILE"
  exit 0
fi

printf 'region,rent\nAsh,420\nElm,950\n' | "$PROGRAM" - -p 1 -b 2 --csv > /dev/full 2> message
code=$?
cat message
[ "$code" = 3 ] && grep -q '^legends: the output is incomplete' message
