#!/bin/sh
# The page never declares food safe. A page test only sees the screens that it visits, so this looks
# at every string in the source for a word that would say or suggest it.
set -eu

words='safe|safely|fresh|edible|good|fine|ok|okay|harmless|wholesome'
if grep -rniE --include='*.stet' --include='*.css' --include='*.html' \
  "\"[^\"]*\\b($words)\\b" site/src site/style.css site/index.html; then
  echo "These lines seem to vouch for the food." >&2
  exit 1
fi

grep -q "It can't tell you whether food is fit to eat." site/src/app.stet
