# Notes

## Open questions about the spec
There are none.

## Rules that must always hold
1. A contact's address or verified alternate is never flagged and never gets a Near line, whatever
   name it uses. Mail whose senders are all contacts is never suspicious. That goes by the senders
   that were found, even in a malformed field: `From: <x@y> <ann@acme.example>` is Ann's, and is
   listed as malformed. But if a stray line follows her address, the two together are also read as a
   stranger's, which may be flagged.
2. Reducing a skeleton again changes nothing.
3. A domain is said to imitate a trusted one only if their skeletons are equal and they differ.
4. A name is said to be borrowed only if it's a contact's name, apart from case and spacing, and the
   address isn't that contact's.
5. A stranger in From or Reply-To who uses a contact's name, or a lookalike of a trusted domain, is
   always flagged if that name or domain can be read. That holds for a whole name with quotes around
   it or without, and nothing in one field excuses the other. There are two exceptions, and both are
   listed to be checked by hand: a contact's mail gets Check lines in place of Reason lines, and a
   field that's hidden behind a lone CR may not be checked.
6. A message is never passed as clean if its sender can't be read or it holds a doubtful line. Nor is
   a stranger whose name can't be decoded, wherever the field stands in the header.
7. Nothing in a message can forge a line of the report, or send a command to the terminal.
8. Each reason that's found is in the report.
9. No message can stop the check of those that follow it.
10. `--near` only adds. Every Reason or Check line, every warning and the count of suspicious
    messages are as without it.

## Other rules
What these say of a sender, a From field or a Reason line goes for a reply address, a Reply-To field
or a Check line too, apart from the differences under "Reply addresses".

### Contacts, addresses and domains
- A contacts file with an unknown field, a blank name, or a malformed address or domain is refused.
  So is one with a format character (Unicode's category Cf) in any of those, even in Punycode, and
  the message says where. U+200C and U+200D are allowed, and count as part of the text. Only the first
  mistake is named.
- A contact's domain isn't trusted unless it's listed, since it may be a public mail service.
- If several contacts share a name, or several trusted domains a skeleton, each gets its own reason.
- Before the @, only ASCII case, quotes and escapes are ignored. `"Ann"@` is `ann@`, but `ann+bills@`
  and `a.nn@` aren't.
- A domain is the same in any case, with or without a final dot, and in Punycode or Unicode.
- A domain can't be read if styled or invisible characters disguise a final dot, a doubled dot or
  Punycode's `xn--`. Dots at its ends are dropped to check it, so `acm3.example。` is still flagged.
- A skeleton is made from the domain in lowercase, so the capital I in `paypaI.com` is reported as "i".
- A skeleton ignores case, accents and styles in every script. An accent is any nonspacing or
  enclosing mark that Unicode splits off a character, such as the voicing mark of ダ. A style is
  whatever else NFKD removes, so a Korean syllable looks like its letters.
- A domain mixes alphabets if a label has both a Latin letter and a Cyrillic, Greek or Armenian one,
  by their Unicode scripts and with Punycode decoded. Only an ASCII dot ends a label. It isn't listed
  if the address is a contact's, or the domain is trusted or is reported as an imitation. A subdomain
  of a trusted domain isn't exempt, and nor is a stranger at a contact's domain.

### Names
- Folding a name ignores case, space at either end, the kind and number of spaces between words, and
  whether an accented letter is one character or two. Accents and punctuation count.
- A comment counts as a space, so `Ann(x)Lee` is "Ann Lee". A name is also checked with all of its
  comments before the `<`, as they're written. If that's a contact's name, it's the one that's
  printed, and its reason comes first.
- A sender with no name is named by its first comment that isn't blank: `ann@x.example (Ann Lee)`.
  One that a comma parts from any address, as in `(Ann Lee), x@y`, names the sender beside it only if
  they have no comment of their own.
- Space between two encoded words doesn't count. If one is quoted, the name is checked both ways.
- An encoded word that starts with a byte-order mark, in UTF-16 or UTF-8, is read by that mark. One
  that has none carries on from the word before, if it names the same charset. That goes for a Subject
  too.

### Charsets
- A From field that isn't UTF-8 is checked both in the Content-Type's charset and as it was sent, so
  its sender may be reported twice. An address that isn't UTF-8 counts as one that can't be read.
- Only the first Content-Type in the message's own header counts, and not a part's. US-ASCII has no
  byte past 127, Latin-1 is taken for Windows-1252, and no unencoded name is valid in UTF-16.
- A name can't be decoded if it has an encoded word with an unknown charset or invalid bytes, or if
  it's unencoded and is valid neither in UTF-8 nor in the Content-Type's charset. It's judged by its
  own bytes, with its comments, whatever else is in its field. An unencoded one is then checked and
  printed as Windows-1252, as well as being listed.

### Malformed headers
- Every sender in every From field is checked. The mbox's own From line isn't.
- A message is listed to be checked by hand if it names no sender, names a group, has an unclosed
  quote, comment or bracket, has text after an `<address>`, or has an address that isn't
  `local@domain`, such as `MAILER-DAEMON`. A name is still checked if its address can't be read, and
  a domain if what comes before its @ can't.
- A header ends at its first empty line. A *stray* line is one above that which isn't a field and
  isn't indented, such as a body with no empty line before it. A header whose first line is stray has
  no fields.
- A From field that runs into a stray line or a lone CR is listed, and is checked both with what
  follows and without it. Without it, a sender whose address can't be read may be left out, unless
  they have a new name or domain.
- A From field that's hidden behind another field's stray line is listed and checked. One that's
  behind a lone CR is only listed.

### Reply addresses
- Reply-To lines follow all of the senders' lines, in the header's order. An entry that has one shows
  every sender's From line, so a sender who's read in two ways gets two.
- A reply address is skipped if its name and address are letter for letter one sender's. Quotes and
  encoded words in the name are decoded first. Case, comments before the `<` and the spelling of the
  address, such as Punycode, all count. It isn't skipped if that would hide a contact's name, which
  takes parentheses that are quoted only in From: `Ann Lee (Sales)` is also checked as "Ann Lee", and
  `"Ann Lee (Sales)"` isn't.
- A Reply-To field is doubtful if it has a Check line. It's also doubtful for whatever gets a From
  field listed, even if its addresses are skipped, unless it's missing or has only spaces and tabs. So
  a lone comment, comma or CR is doubtful, and so are `<>` and `undisclosed-recipients:;`.

### The mbox and the report
- Content-Length is ignored, since a sender could use it to hide the next message. So in an mbox that
  doesn't quote "From " lines, a body that holds a whole separator line counts as two messages.
- A line of a body is *doubtful* if it begins with `From ` as it stands in the file, and a line that
  begins with `From:`, in any case, follows it before the next empty line. Its message is listed,
  whoever sent it. A quoted `>From ` line is never doubtful.
- A body starts after the first empty line, and ends at the next separator that's recognized. Only LF
  or CR LF ends one of its lines, and a line of spaces isn't empty.
- A message gets one warning at most. A sender that can't be read comes first, then a doubtful line,
  then a sender's domain that mixes alphabets, and last a doubtful Reply-To field.
- Messages are numbered from 1, in the order of the file. One with a Reason line counts once as
  suspicious, and one with only Near lines as a near miss. Either may also count as one to check by
  hand, and one with a Check line counts only as that.
- A tab is printed as a space, and any other control character as U+FFFD.

### Near misses
- A name is near a contact's if it has all of that contact's words, in any order, among any others.
  Words match if their skeletons do, and initials and repeats don't count. If the contact has one
  word, the name must have no other, and if they have none, nothing is near. A sender's name is
  checked with its parentheses and without, but a contact's keeps the words in them.
- A word is a run of Unicode's letters and digits, in any script, with any vowel signs such as
  Hindi's. Anything else ends it, including `'`, `|` and a circled letter.
- An initial is found before its skeleton is made. So `M` and `É` are initials, but a lone digit, a
  Cyrillic letter and a fullwidth one are words.
- In a name, a σ that ends a word of several letters, all Greek, is taken for ς.
- A contact's address or alternate is near if the sender's whole address has its skeleton, or if the
  name's skeleton holds that with no letter directly before or after. An ASCII digit or `|` has become
  a letter by then.
- A trusted domain's main part, or *stem*, is what's left without its last label, and then without one
  `.co`, `.com` or `.org`. A domain of one label has none, so nothing is near it.
- A domain is near if it has the stem's parts in a row, as `mail.papermi11.example` and
  `papermill-billing.test` do. Skeletons are cut into parts at dots and hyphens, and no part is empty,
  so `paper--mill` has the parts of `paper-mill`.
- If the stem has four characters or more before its skeleton is made, a domain is also near if it's
  one typo from the whole trusted domain: a character added, dropped or changed, or two neighbors
  swapped.
- A trusted domain or its subdomain is near no domain.
- A sender's Near lines give contacts first and then domains, each in the order of the contacts file.
  A contact gets one at most: the name's, or else that of the first near address, with alternates
  last.
- A sender with Near lines and no Reason is printed with its comments before the `<`, whatever was
  near. If they can be read in two charsets, the Content-Type's is used.
