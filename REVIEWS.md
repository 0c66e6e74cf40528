# Reviews

## 2027-01-07, of 7b7a0cc
Two bugs were found. Unless a case says otherwise, it uses example/contacts.json, and its fields are
the header of a message that's otherwise sound. `\xNN` is one raw byte. *Clean* means no entry, no
warning and exit code 0.

**Tried on the built program:** the 22 given cases, which pass; about 300 written cases of names,
comments, encoded words, charsets, Punycode, stray lines and Reply-To fields; mboxes that were empty,
cut short, joined, repeated, in CR LF or had one message inside another; faulty contacts files; a full
disk, and the report piped back in. About 296,000 jumbled fields got the same Reason lines and were
listed alike in From and in Reply-To (blank ones aside), and in From with `--near` and without. They
were also compared with Python's mail parser. None of 36 hostile headers, of up to 18 MB, took over
1.4 s. Nothing panicked, and nothing forged a line of the report.

### Bugs
**1. A stranger's name that can't be decoded passes as clean, if it isn't in an encoded word.**

    From: Jos\xC3\xA9 Ortiz\xFF <x@e.example>
    Content-Type: text/plain; charset=utf-8

- Right: `check message 1 by hand, as a sender's name can't be decoded`, and exit code 1. NOTES.md
  says that a stranger is listed for "a name in an unknown charset, or with bytes that aren't valid
  in its charset". This is the contact José Ortiz in UTF-8, and then one invalid byte. The same bytes
  as `=?utf-8?q?Jos=C3=A9_Ortiz=FF?=` are listed, and `--near` shows them too.
- Seen: clean, with `--near` or without. So is the same name in Reply-To. So is an unknown charset:
  `From: Jos\x82 Ortiz <x@e.example>` with `charset=x-nonesuch`.

**2. An accent hides a lookalike domain, if it's on a letter that doesn't resemble a Latin one.**

With `{"contacts": [], "trusted_domains": ["мыло.рф", "жэк.рф", "اتصالات.امارات"]}`:

    From: x@мӹло.рф

- Right: a Reason that it imitates мыло.рф, with ӹ (U+04F9) for ы, and exit code 1. README.md says
  that a skeleton ignores accents, and NOTES.md's rule 5 that a lookalike is always flagged. Other
  accents in that domain are reported: `мылӧ.рф`, and `мы́ло.рф` with U+0301.
- Seen: clean, in From, in Reply-To and as `x@xn--k1abh06e.xn--p1ai`. So is `x@أتصالات.امارات`, with
  U+0623 for U+0627. `--near` makes those only near misses, and `x@жӭк.рф` and `x@ӝэк.рф` are clean
  even with it.

### For the owner to decide
Each of these was seen to pass as clean, with `--near` too unless it says otherwise.
1. **Should `"Ann Lee (Sales)" <x@e.example>` be flagged?** Without the quotes it is, but mail
   programs write them. Only `--near` shows it. NOTES.md has this as intended, and SPEC.md supports
   that. README.md said that such a name is checked without its parentheses, and is being corrected.
2. **Should a field that mail programs read in different ways be listed?** Under Ann's real From,
   `Reply-To: x@acm3.example <ann@acme.example>` counts as Ann's own address. Python's parser reads
   it as x@acm3.example alone, so a reply could go to the forger. README.md names that gap. It doesn't
   name these two, in which Python also finds the stranger's address:
   - `=?utf-8?q?(?= <x@acm3.example>, =?utf-8?q?)?= <ann@acme.example>`, or with `"` for `(` and `)`
   - `Ann Lee <@e.example,x@e.example:ann@acme.example>`, a route that ends in a contact's address
3. **Should a contact's mail be shown if replies go to any stranger?** Ann's real From passes with
   `Reply-To: Billing <pay@freemail.example>`. README.md names this, and it's the easiest way round
   the Reply-To check.
4. **Should a name with a direction override be listed?** `=?utf-8?q?=E2=80=AEeeL_nnA?=` is U+202E
   and "eeL nnA", which displays as "Ann Lee" wherever the override is obeyed.
5. **Should a separator in the middle of a line be doubtful?** If an mbox is cut short and more mail
   is appended, it has a line such as `Please fiFrom x@y.example Tue Jan  5 09:00:00 2027`. A forgery
   from `Ann Lee <x@e.example>` below that is never checked. Nor is one that has `From :` after
   `From root`, which README.md names.
6. **Should an unencoded name that isn't UTF-8 be listed, if the header gives no charset?** The
   contact Иван Петров, in raw Windows-1251, is flagged in a plain message that names that charset.
   It passes in a multipart one, where only the parts name it.
7. **Should a contacts file with an invisible character be refused?** One is easily pasted in. With
   U+200E after "Ann Lee", `Ann Lee <x@e.example>` passes without `--near`. With U+200B after
   `acme.example`, honest mail from there is reported as an imitation.
8. **Are README.md's other gaps still acceptable?** These were tried, and pass as it says: a contact's
   address with another contact's name, a forgery in Sender or Cc, `ΑΝΝ LEE` in Greek capitals,
   `Anne Lee <ann.lee@freemail.example>` and `papermillbilling.example`. Only `--near` shows
   "Ann Lee" with a Cyrillic A, or `mail.acm3.example`.

## 2027-01-07, a second look, of 245f051
Five more bugs were found. The code hasn't changed, so the two above are still open. Cases are
written as above.

**Tried on the built program:** 11,130 names in the charsets that Python knows, raw and in one or
several encoded words; 23,108 drawn fields that Go's mail parser accepts, compared with its reading;
2,790 letters in their other cases, in names; 3,063 styled letters, in domains; contacts with
punctuation in their names; stray lines in each place in a header; and an mbox that arrives a few
bytes at a time. None of 120,000 jumbled separators and bodies stopped the check of the next message.
None of 29 more hostile headers, of up to 1.8 MB, took over 1.0 s. Nothing panicked.

### Bugs
**1. A contact's name passes as clean if it's split over two encoded words in UTF-16.**

    From: =?utf-16?b?/v8AQQBuAG4AIA==?= =?utf-16?b?//5MAGUAZQA=?= <x@e.example>

- Right: a Reason that it borrows Ann Lee's name, and exit code 1, by NOTES.md's rules 5 and 13. The
  field is well formed. Its words are "Ann " and "Lee", each with its own byte-order mark, and
  Python's parser reads them so. In one word, `=?utf-16?b?//5BAG4AbgAgAEwAZQBlAA==?=`, it's flagged.
- Seen: clean, with `--near` or without. Where it's printed, "Lee" comes out as U+FFFE and `䰀攀攀`.
- If both words have the same byte order, as when Python's `email.header` folds a long name, only
  `--near` shows it: `=?utf-16?b?//5BAG4AbgAgAA==?= =?utf-16?b?//5MAGUAZQA=?=`. That's so in Reply-To too.

**2. A From or Reply-To field that runs into a stray line passes as clean, if it's the last field.**

    From: Billing <billing@papermill.example>
    Reply-To:
    Billing <billing@papermi11.example>

- Right: a Reason for papermi11.example, `its Reply-To field is doubtful`, and exit code 1. NOTES.md
  says that such a field is listed, and "is checked both with that line and without it". With
  `Subject: x` below the third line, the program gives just that. Python takes the third line for the
  body either way, so the harm depends on the mail program.
- Seen: clean, with `--near` or without. So is `From: a@b.example,` above the line
  `Ann Lee <x@e.example>`. That's also clean if `Subject: x` and then a line `stray` follow it.

**3. A comment before a comma takes the place of the next sender's name.**

    From: (x), x@e.example (Ann Lee)

- Right: a Reason that it borrows Ann Lee's name. NOTES.md names such a sender by "its first comment
  that isn't blank". `(x)` isn't this sender's: it's an empty item of the list, which RFC 5322 allows
  in section 4.4. `From: , x@e.example (Ann Lee)` is flagged.
- Seen: clean, with `--near` or without, and in Reply-To. The other way round, both
  `(Ann Lee), x@e.example` and `x@e.example, (Ann Lee)` are reported as `Ann Lee <x@e.example>`.

**4. A styled letter hides a lookalike domain, if it doesn't resemble a Latin one.**

This is like the first review's bug 2, but has no accent. With
`{"contacts": [], "trusted_domains": ["山田.example", "ヤマダ.example"]}`:

    From: x@⼭田.example

- Right: a Reason that it imitates 山田.example, with U+2F2D for U+5C71. README.md says that a skeleton
  ignores "styles such as fullwidth", and `x@山田.ｅxample` is reported.
- Seen: clean, in From and in Reply-To. So is the halfwidth `x@ﾔﾏﾀﾞ.example`, and so were 1,766 of the
  3,063 styled letters, most of them Arabic, Chinese, Japanese, Korean or Greek.

**5. `--near` misses a name that differs only in case and accents, or in case and order.**

With `--near`, and a contact named `Νίκος Παπάς`:

    From: Νικοσ Παπασ <x@e.example>

- Right: `Near: the name resembles the contact Νίκος Παπάς`, and exit code 1. Words are compared
  without case or accents, and σ and ς are both the lowercase of Σ. The program takes them to be the
  same elsewhere, since `Νίκοσ Παπάσ` gets a Reason. `Νικος Παπας` and `ΝΙΚΟΣ ΠΑΠΑΣ` are near.
- Seen: clean. So is `Παπάσ, Νίκοσ`. So is `ՊԵՏՐՈՍՅԱՆ, ԱՐԵՒԻԿ` for the contact `Արևիկ Պետրոսյան`,
  though `ԱՐԵՒԻԿ ՊԵՏՐՈՍՅԱՆ` gets a Reason.

### For the owner to decide
Each of these was seen to pass as clean, with `--near` too, unless it says otherwise.
1. **Should Mail-Reply-To be checked as Reply-To is?** Ann's real From passes with
   `Mail-Reply-To: x@acm3.example`, and some mail programs send replies there. README.md covers it
   only as "a forgery anywhere else".
2. **Should words that touch a quote be checked with a space between them too?**
   `"Ann""Lee" <x@e.example>` and `Ann"Lee" <x@e.example>` are read as "AnnLee". Python agrees, but
   Go's parser gives "Ann Lee". Of the fields compared with Go, only this kind hid a forgery.
3. **How far does rule 5's "with quotes around it or without" go?** The contact
   `Billing @ Papermill, Ltd` is flagged in quotes. Without them it's read as two harmless senders, as
   Python reads it. The contact `Robert "Bob" Ray` is flagged if the inner quotes are escaped, and
   otherwise only `--near` shows it.
4. **Should a name that's wrapped once more be flagged?** Only `--near` shows
   `=?utf-8?q?=22Ann_Lee=22?=`, which has its quotes inside the encoded word, or
   `x@e.example (Ann Lee (Sales))`.
5. **Should mail from a contact be exempt if a stray line follows its From?** With
   `From: ann@acme.example (Ann Lee)`, then `stray line`, then `Subject: x`, it's reported as
   borrowing Ann Lee's name. That follows from reading the field both ways, but goes against rule 1.
6. **Should a separator with a byte-order mark or NULs before it be doubtful?** Joining two exports, or
   appending after a crash, can leave one, and the message below it is never checked. The same mark
   at the start of the file gives exit code 2.
