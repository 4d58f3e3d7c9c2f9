#!/bin/sh
# Runs each of README.md's examples in a new program, as it says to, and checks what that prints.
. test/helpers.sh

package=$PWD
cd "$folder"
stet new my_toy tool empty
cd my_toy
stet add "$package" toys/locator

for number in $(seq "$(grep -c '^```stet' "$package/README.md")"); do
  awk -v number="$number" '
    /^```/ { inside = /stet/ && ++seen == number; next }
    inside
  ' "$package/README.md" > src/main.stet
  expected=$(sed -n 's/^This prints `\(.*\)`\.$/\1/p' "$package/README.md" | sed -n "${number}p")
  actual=$(stet run)
  echo "$actual"
  [ "$actual" = "$expected" ]
done
