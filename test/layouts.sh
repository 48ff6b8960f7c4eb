#!/bin/sh
# Each rule for a window's size names its layout, and spells it just as the list in style.css does.
set -eu

listed=$(sed -n 's/^   - \(.*: (.*\)$/\1/p' site/style.css | sort)

used=$(awk '
  /@media .*(width|height|aspect-ratio|orientation)/ {
    name = sub(/^\/\* Layout: /, "", above) && sub(/ \*\/$/, "", above) ? above : "NO NAME"
    condition = $0
    gsub(/^ *@media | \{.*$/, "", condition)
    print name ": " condition
  }
  { above = $0 }
' site/style.css site/src/*.css | sort -u)

if [ "$listed" != "$used" ]; then
  printf 'These are listed but not used, or used but not listed:\n'
  printf '%s\n%s\n' "$listed" "$used" | sort | uniq -u
  exit 1
fi
