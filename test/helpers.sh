# What the scripts share. This file has no #! line, so it isn't run as a test.

# Takes what's being checked, what was found and what was expected.
expect_equal() {
  [ "$2" = "$3" ] || { echo "$1: expected $3, but got $2"; exit 1; }
}

# Takes a file's name and its exact lines. With no lines, the file has to be empty.
expect_lines() {
  file=$1
  shift
  for line in "$@"; do printf '%s\n' "$line"; done > expected
  diff expected "$file" || { echo "The file \"$file\" isn't as expected."; exit 1; }
}
