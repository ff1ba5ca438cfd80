#!/bin/sh
# Every program that imports the package has to prove a `pub` function's `proved require` again, at
# each of our own calls, and can't be released if that fails. So those functions must be `internal`.
awk '
  /^[a-z]/ { declaration = $0 }
  /^ +proved require/ && declaration ~ /^(pub|export) / {
    print FILENAME ":" FNR ": make this internal: " declaration
    found = 1
  }
  END { exit found }
' ./*.stet ./*/*.stet
