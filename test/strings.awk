# Prints each piece of wording in the page's source files, one to a line, with {} for a hole. An icon
# can vouch for food as well as a word can, so icons are listed too.

function emit(text) {
  gsub(/^ +| +$/, "", text)
  # Bare punctuation and numbers say nothing, but a tick or a smiling face isn't ASCII.
  if (text ~ /[A-Za-z]|[^ -~]/) print text
}

# Whether a string that opens after this code is an attribute that nobody reads.
function is_hidden(code) {
  return code ~ /(^| )(class|id|d|fill|stroke|transform|viewBox|role|type|aria-hidden|aria-labelledby|inputmode)=$/
}

# Strings have holes, which may have strings of their own. `depth` counts the strings that are open,
# and `braces[depth]` is above 0 while the scan is in a hole of the innermost.
function scan_stet(line,    at, c, size) {
  for (at = 1; at <= length(line); at++) {
    c = substr(line, at, 1)
    if (depth > 0 && braces[depth] == 0) {
      if (c == "\\") text[depth] = text[depth] c substr(line, ++at, 1)
      else if (c == "{") { braces[depth] = 1; text[depth] = text[depth] "{}" }
      else if (c != "\"") text[depth] = text[depth] c
      else { if (!hidden[depth]) emit(text[depth]); depth-- }
    } else if (substr(line, at, 2) == "//") {
      return
    } else if (c == "\"") {
      depth++
      text[depth] = ""; braces[depth] = 0; hidden[depth] = is_hidden(substr(line, 1, at - 1))
    } else if (c == "`" || c == "'") {
      size = index(substr(line, at + 1), c)
      emit(substr(line, at + 1, size - 1))
      at += size
    } else if (depth > 0 && (c == "{" || c == "}")) {
      braces[depth] += c == "{" ? 1 : -1
    } else if (match(substr(line, at), /^icons\.[a-z0-9_]+/)) {
      emit(substr(line, at, RLENGTH))
      at += RLENGTH - 1
    }
  }
}

FILENAME ~ /\.stet$/ {
  scan_stet($0)
  if (depth > 0) text[depth] = text[depth] " "
}

FILENAME ~ /\.css$/ {
  while (match($0, /content: *["'][^;}]*/)) {
    emit(substr($0, RSTART, RLENGTH))
    $0 = substr($0, RSTART + RLENGTH)
  }
}

FILENAME ~ /\.(html|svg)$/ {
  gsub(/<meta name="description" content="|">$/, "")
  gsub(/<[^>]*(>|$)/, "")
  emit($0)
}
