# Helpers for the scripts that run large mboxes. A script that reads this in defines check_mail, to
# run the program on the mbox on standard input.

separator='From x@y.example Tue Jan  5 09:00:00 2027'

# Checks the mbox on standard input, which has to be flagged and end with the given summary.
expect_summary() {
  code=0
  check_mail > /dev/null 2> err || code=$?
  if [ "$code" != 1 ] || [ "$(tail -n 1 err)" != "lookalike: $1" ]; then
    echo "expected exit code 1 and '$1', but got $code and: $(tail -n 1 err)"
    exit 1
  fi
}

a_million() {
  awk -v piece="$1" 'BEGIN { for (i = 0; i < 1000000; i++) printf "%s", piece }'
}

# Prints a message whose From field is $1, then $2 a million times, then $3.
long_from() {
  printf '%s\nFrom: %s' "$separator" "$1"
  a_million "$2"
  printf '%s\n\n' "$3"
}
