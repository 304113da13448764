#!/bin/sh
# Output that's lost has to end in exit code 3, or a script would draw a map from half a table.
if [ ! -w /dev/full ]; then
  echo "this system has no device that's always full" > "$SKIP_FILE"
  exit 0
fi

# The list on standard error is only advice, so losing it changes neither the CSV nor the exit code.
printf 'region,rent\nAsh,420\nElm,949.9\n' > rents.csv
"$PROGRAM" rents.csv -p 1 -b 2 -r 950 --csv > table 2> /dev/full || exit 1
grep -q '^Elm,950,2,950 or more,no$' table || exit 1

printf 'region,rent\nAsh,420\nElm,950\n' | "$PROGRAM" - -p 1 -b 2 --csv > /dev/full 2> message
code=$?
cat message
[ "$code" = 3 ] && grep -q '^legends: the output is incomplete' message
