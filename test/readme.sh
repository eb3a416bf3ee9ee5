#!/bin/sh
# Each of README.md's examples that begins with $ succeeds, and prints what's shown below it.
set -e

project=$(dirname "$0")/..
cp -R "$project/examples" .

awk '/^    \$ / { is_example = 1 } !/^    / { is_example = 0 } is_example { print substr($0, 5) }' \
  "$project/README.md" > shown
[ -s shown ]

sed -n 's/^\$ //p' shown | while read -r command; do
  echo "\$ $command"
  eval "$(echo "$command" | sed 's|^out/stoppack|"$PROGRAM"|')" 2>&1 || echo "It exited with $?."
done > printed
diff shown printed
