#!/bin/sh
# Checks that each block of code in README.md, from "Following a live log" on, is in
# demo/live_log.stet word for word, but for `pub`. The tests run that file, so they test the code as
# it's printed.
awk '
  { sub(/^pub /, ""); $1 = $1 }
  FILENAME != "README.md" { tested = tested "\n" $0; next }
  /^### Following a live log/ { has_begun = 1 }
  !has_begun { next }
  /^```stet/ { block = ""; start = FNR; next }
  /^```/ {
    checked += 1
    if (!index(tested "\n", block "\n")) {
      print "README.md:" start ": this block differs from demo/live_log.stet"
      has_failed = 1
    }
  }
  { block = block "\n" $0 }
  END {
    if (!checked) print "README.md has no code for a live log"
    exit has_failed || !checked
  }
' demo/live_log.stet README.md
