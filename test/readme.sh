#!/bin/sh
# Runs each program in README.md as a new user would, and compares what it prints with the block below
# it. The one block of code with no output has to be demo/live_log.stet, which the tests run.
set -e
package=$PWD
folder=$(mktemp -d)
trap 'rm -rf "$folder"' EXIT
cd "$folder"

# The blocks become 1.stet, 1.text, 2.stet and so on.
awk '
  /^```stet/ { count += 1; file = count ".stet"; next }
  /^```text/ { file = count ".text"; next }
  /^```/ { file = "" }
  file { print > file }
' "$package/README.md"

stet new program tool empty
cd program
stet add "$package" you/lazy
for code in ../*.stet; do
  expected=${code%.stet}.text
  if [ -f "$expected" ]; then
    cp "$code" src/main.stet
    stet run > ../printed
    diff "$expected" ../printed
  else
    sed 's|^import lazy|import you/lazy|' "$package/demo/live_log.stet" | diff - "$code"
    cp "$code" src/live_log.stet
  fi
done

[ -f src/live_log.stet ] || { echo "README.md has no code for a live log"; exit 1; }
