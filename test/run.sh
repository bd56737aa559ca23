#!/bin/sh
# Runs the built program, $PROGRAM, in an empty folder.
set -eu

# A seed always gives the same sheets, and another seed gives others.
"$PROGRAM" 7 --out first > listed
"$PROGRAM" 7 --out again > /dev/null
diff -r first again
ls first > saved
sort listed | diff - saved
"$PROGRAM" 8 --out other > /dev/null
if [ "$(grep 'Z"' first/7-walls.svg)" = "$(grep 'Z"' other/8-walls.svg)" ]; then
  echo "seeds 7 and 8 have the same walls"
  exit 1
fi

# With no seed it picks one, which gives the same sheets again.
seed=$("$PROGRAM" --out picked | sed -n 's/-walls.svg$//p')
"$PROGRAM" "$seed" --out repeated > /dev/null
diff -r picked repeated

# All four sheets are saved even if nobody reads the list, as after `| head -1`.
"$PROGRAM" 7 --out unlisted | true
diff -r first unlisted
