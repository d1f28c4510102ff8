#!/bin/sh
# The page never declares food safe. A page test only sees the screens that it visits, and no list of
# words has every way to say it. So each string in the source has to be in test/wording.txt, which a
# person has read. To change the wording, read it with this rule in mind, and then change that file.
set -eu
export LC_ALL=C

disclaimer="This board only counts time against your family's own limits. It can't tell you whether food is fit to eat."

# These are refused even if they've been added to the file.
plainest='safe|safely|fresh|edible|good|fine|ok|okay|harmless|wholesome'
words="$plainest|safe[a-z]+|fresh[a-z]+|eatable|healthy|fit|[a-z]*spoil[a-z]*"
words="$words|all ?right|no (risk|danger|harm)|(can|may|ready to) (still )?(be )?eat(en)?"
vouching() { grep -vxF "$disclaimer" | grep -iE "\\b($words)\\b"; }

strings_in() {
  find "$@" -type f ! -name '*.tests' -exec awk -f test/strings.awk {} + | sort -u
}

# First see that the checks still catch what they're for, wherever on a card it's written.
scratch=$(mktemp -d)
trap 'rm -r "$scratch"' EXIT
for phrase in "Still fit to eat" "This one is safer" "Not spoiled" "It can still be eaten"; do
  for line in "<span>\"$phrase\"</span>" "<p class=\"a\" data-tip=\"$phrase\"/>" "<p>{\`$phrase\`}</p>" \
    "\"Limit{if left > 0 { \"$phrase\" } else { \"\" }}\""; do
    echo "$line" >"$scratch/card.stet"
    strings_in "$scratch" | vouching | grep -qxF "$phrase" || { echo "Missed: $line" >&2; exit 1; }
  done
done

strings_in site/src site/public site/style.css site/index.html >"$scratch/found"
if vouching <"$scratch/found"; then
  echo "These lines seem to vouch for the food." >&2
  exit 1
fi

# A plain search too, which doesn't depend on finding where each string ends.
if grep -rniE --include='*.stet' --include='*.css' --include='*.html' "\"[^\"]*\\b($plainest)\\b" \
  site/src site/style.css site/index.html; then
  echo "These lines seem to vouch for the food." >&2
  exit 1
fi

if ! diff test/wording.txt "$scratch/found"; then
  echo "The wording has changed. If none of it vouches for the food, change test/wording.txt to match." >&2
  exit 1
fi

grep -qF "$disclaimer" site/src/app.stet
