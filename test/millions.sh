#!/bin/sh
# Runs the built demo at full size. It exits with 1 if a message is wrong, an intact frame is missed
# or a link breaks a rule.
set -e

folder=$(mktemp -d)
trap 'rm -r "$folder"' EXIT
stet build demo/main.stet -o "$folder/demo"

timeout 30 "$folder/demo" --messages 5000000 > "$folder/out"
cat "$folder/out"
grep -q 'melt the glaze: to 1222 C' "$folder/out"
grep -A 1 '^A clean lead' "$folder/out" | grep -q ' 5,000,000 delivered$'

# The noisy lead has to cause all three kinds of bad frame.
test "$(grep -A 4 '^A noisy lead' "$folder/out" | grep -c '^ *[1-9][0-9,]* dropped')" = 3

# Each link has to meet all three outcomes.
test "$(grep -cE '^ *[1-9][0-9,]* (confirmed|unconfirmed|unsent)$' "$folder/out")" = 6
test "$(grep -c ' 0 rules broken$' "$folder/out")" = 2

timeout 30 "$folder/demo" --messages 2000000 --noise 60 --seed 2 > /dev/null
