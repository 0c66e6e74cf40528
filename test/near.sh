#!/bin/sh
# Runs the built program with --near on a large office's mail, and on senders that are made to slow
# it down.
set -eu

. "$(dirname "$0")/helpers.sh"

# Each mbox has to be checked within a minute.
check_mail() { timeout 60 "$PROGRAM" --near contacts.json -; }

# Spells a number in letters that don't look like each other, each twice, so that no two numbers
# are one typo apart.
spell='function spell(n,  text, digit, letter) {
  for (digit = 0; digit < 4; digit++) {
    letter = substr("abefghjkop", n % 10 + 1, 1)
    text = text letter letter
    n = int(n / 10)
  }
  return text
}'

# Every contact shares a first name, the start of an address and the ends of a domain.
awk "$spell"' BEGIN {
  printf "{\"contacts\": [{\"name\": \"Ann Lee\", \"addresses\": [\"ann@acme.example\"]}"
  for (i = 0; i < 5000; i++) {
    printf ", {\"name\": \"John %s\", \"addresses\": [\"info@mail.%s.example\"]}", spell(i), spell(i)
  }
  printf "], \"trusted_domains\": [\"acme.example\""
  for (i = 0; i < 5000; i++) printf ", \"mail.%s.example\"", spell(i)
  print "]}"
}' > contacts.json

# Of each five strangers, four are near in one way each. The fifth has only what all contacts share.
awk -v separator="$separator" "$spell"' BEGIN {
  for (i = 0; i < 100000; i++) {
    known = spell(int(i / 5) % 5000)
    unknown = spell(5000 + int(i / 5) % 5000)
    from = "\"John info@mail." unknown ".example\" <info@mail." unknown ".example>"
    if (i % 5 == 0) from = "\"" known ", John\" <x@y.example>"
    if (i % 5 == 1) from = "\"info@mail." known ".example\" <x@y.example>"
    if (i % 5 == 2) from = "x@mail." known "-billing.test"
    if (i % 5 == 3) from = "x@mail.z" known ".example"
    printf "%s\nFrom: %s\n\nHello\n\n", separator, from
  }
}' | expect_summary '100,000 messages, 0 suspicious, 80,000 near misses'

{
  long_from '' 'John ' 'Lee Ann <x@y.example>'
  long_from '"' 'info@mail.' ' ann@acme.example" <x@y.example>'
  long_from '"' '@' 'ann@acme.example" <x@y.example>'
  long_from 'Lee' "$(printf '\314\201\314\243')" ' Ann <x@y.example>'  # accents, out of order
  long_from 'x@' 'mail.' 'acme.test'
  long_from 'x@' 'acme-' 'pay.example'
  long_from 'x@' 'a' '.acme.test'
  long_from '' 'a@b,' 'x@acne.example'
} | expect_summary '8 messages, 0 suspicious, 8 near misses'
