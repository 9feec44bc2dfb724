#!/bin/sh
# Types each command that README.md shows after a $, and expects what it shows below that.
. "$(dirname "$0")/helpers.sh"
give_way

top=$(dirname "$0")/..
cp -R "$top/examples" .
mkdir tmp
ln -s "$PROGRAM" tmp/bricks

# An example runs from its first $ to the next line of prose. Blank lines aren't compared.
awk '/^    \$ / { is_example = 1 } /^[^ ]/ { is_example = 0 }
  is_example && NF { print substr($0, 5) }' "$top/README.md" > shown

sed -n 's/^\$ //p' shown | while read -r command; do
  echo "\$ $command"
  sh -c "$command" 2>&1 || true
done | grep . > printed || fail "README.md has no examples"

diff shown printed || fail "README.md's examples print something else"
