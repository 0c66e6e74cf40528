#!/bin/sh
# Runs the built program on a large office's mail, and on headers that are made to slow it down.
set -eu

. "$(dirname "$0")/helpers.sh"

check_mail() { "$PROGRAM" contacts.json -; }

awk 'BEGIN {
  printf "{\"contacts\": [{\"name\": \"Ann Lee\", \"addresses\": []}"
  for (i = 0; i < 20000; i++) {
    printf ", {\"name\": \"Person %d\", \"addresses\": [\"p@s%d.example\"]}", i, i
  }
  printf "], \"trusted_domains\": [\"acme.example\""
  for (i = 0; i < 20000; i++) printf ", \"s%d.example\"", i
  print "]}"
}' > contacts.json

# Of each four messages, one borrows a name, one imitates a domain and two are from contacts.
awk -v separator="$separator" 'BEGIN {
  for (i = 0; i < 200000; i++) {
    n = i % 20000
    from = "Person " n " <p@s" n ".example>"
    if (i % 4 == 0) from = "Person " n " <p@elsewhere.example>"
    if (i % 4 == 1) from = "p@s" n ".examp1e"
    printf "%s\nFrom: %s\n\nHello\n\n", separator, from
  }
}' | expect_summary '200,000 messages, 100,000 suspicious'

{
  long_from 'x@acme' "$(printf '\314\201\314\243')" '.example'  # combining accents, out of order
  long_from 'x@acr' "$(printf '\342\200\213')" 'ne.example'     # zero-width spaces
  long_from 'Ann' ' ' 'Lee <x@y.example>'
  long_from '' 'a@b,' 'x@acm3.example'
  long_from '' '(' ''
} | expect_summary '5 messages, 4 suspicious, 1 to check by hand'

{
  long_from 'Ann' '(x)' 'Lee <x@y.example>'
  long_from 'x@y.example' '()' '(Ann Lee)'
  long_from '' 'a@b (c),' 'x@y.example (Ann Lee)'
  long_from '' 'a,' 'b <x@acm3.example>'
  long_from '' '=?' ' <x@acm3.example>'
  long_from '' '"a".' 'x@acm3.example'
  long_from 'x@acm3.example' '\nFrom: a@b' ''
} | expect_summary '7 messages, 7 suspicious'

# These are read in a second way, or have their names searched for encoded words.
{
  long_from '' '"=?utf-8?q?a?=" ' '<x@acm3.example>'
  long_from '' '=?utf-8?q?a?=(x)' '<x@acm3.example>'
  long_from '=?utf-8?q?a?=' ' ""()' '=?utf-8?q?a?= <x@acm3.example>'
  long_from 'x@acm3.example' "$(printf '\343\200\202')" ''  # ideographic full stops
  long_from 'x@acm3.example' '\r.a' ''
  long_from 'Ann ' '=?utf-16?b?//4gAA==?= ' 'Lee <x@y.example>'  # spaces, with byte-order marks
} | expect_summary '6 messages, 6 suspicious, 2 to check by hand'

# These are read again with their comments, or have many labels to search for mixed alphabets.
{
  long_from '' 'a (c) <a@b>,' 'Ann Lee (Sales) <x@y.example>'
  long_from 'x@acm3.example, a' ',(@)' ' b <a@b>'
  long_from 'x@' "$(printf '\322\253.')" "$(printf 'a\322\253')"  # Cyrillic U+04AB
} | expect_summary '3 messages, 2 suspicious, 1 to check by hand'

# A million reply addresses are compared with a million senders, are put in order after a second
# reading, or have a field each.
{
  long_from "$(a_million 'a@b,')
Reply-To: " 'a@c,' 'x@acm3.example'
  long_from 'a@b
Reply-To: "=?utf-8?q?Ann?=" "=?utf-8?q?Lee?=" <x@y>' ',a@b' ''
  long_from 'a@b' '\nReply-To: c@d' ', x@acm3.example'
  long_from 'a@b' '\rReply-To:' ''
} | expect_summary '4 messages, 3 suspicious, 1 to check by hand'

# This name is read again in UTF-8 and in its charset, and is valid in neither.
long_from '' "$(printf '\230 (a) ')" '<x@acm3.example>
Content-Type: text/plain; charset=windows-1251' |
  expect_summary '1 message, 1 suspicious, 1 to check by hand'

# A million lines are stray, or are fields that the parser leaves out below a stray one.
{
  long_from 'a@b,' '\n--a@b,' ' x@acm3.example'
  long_from 'a@b
To: c' '\nstray\nCc: d' '
From: x@acm3.example
To: c
stray'
} | expect_summary '2 messages, 2 suspicious, 2 to check by hand'

# A million lines are like separators, and only the second message has a From field below them.
for last in '' 'From: a@b'; do
  printf '%s\nFrom: a@b\n\n' "$separator"
  awk 'BEGIN { for (i = 0; i < 1000000; i++) print "From root" }'
  printf '%s\n\n' "$last"
done | expect_summary '2 messages, 0 suspicious, 1 to check by hand'

# The mbox reader would refuse this 300 MB message by default, and leave the next one unchecked.
{
  printf '%s\nFrom: a@b\n\n' "$separator"
  awk 'BEGIN { for (i = 0; i < 3000000; i++) printf "%99d\n", i }'
  printf '\n%s\nFrom: x@acm3.example\n\n' "$separator"
} | expect_summary '2 messages, 1 suspicious'
