# Reviews

## 2027-01-07, of 7b7a0cc
Two bugs were found. Unless a case says otherwise, it uses example/contacts.json, and its fields are
the header of a message that's otherwise sound. `\xNN` is one raw byte. *Clean* means no entry, no
warning and exit code 0.

**Tried on the built program:** the 22 given cases, which pass; about 300 written cases of names,
comments, encoded words, charsets, Punycode, stray lines and Reply-To fields; mboxes that were empty,
cut short, joined, repeated, in CR LF or had one message inside another; faulty contacts files; a full
disk, and the report piped back in. About 296,000 jumbled fields got the same Reason lines and were
listed alike in From and in Reply-To (blank ones aside), and in From with `--near` and without. They
were also compared with Python's mail parser. None of 36 hostile headers, of up to 18 MB, took over
1.4 s. Nothing panicked, and nothing forged a line of the report.

### Bugs
**1. A stranger's name that can't be decoded passes as clean, if it isn't in an encoded word.**

    From: Jos\xC3\xA9 Ortiz\xFF <x@e.example>
    Content-Type: text/plain; charset=utf-8

- Right: `check message 1 by hand, as a sender's name can't be decoded`, and exit code 1. NOTES.md
  says that a stranger is listed for "a name in an unknown charset, or with bytes that aren't valid
  in its charset". This is the contact José Ortiz in UTF-8, and then one invalid byte. The same bytes
  as `=?utf-8?q?Jos=C3=A9_Ortiz=FF?=` are listed, and `--near` shows them too.
- Seen: clean, with `--near` or without. So is the same name in Reply-To. So is an unknown charset:
  `From: Jos\x82 Ortiz <x@e.example>` with `charset=x-nonesuch`.

**2. An accent hides a lookalike domain, if it's on a letter that doesn't resemble a Latin one.**

With `{"contacts": [], "trusted_domains": ["мыло.рф", "жэк.рф", "اتصالات.امارات"]}`:

    From: x@мӹло.рф

- Right: a Reason that it imitates мыло.рф, with ӹ (U+04F9) for ы, and exit code 1. README.md says
  that a skeleton ignores accents, and NOTES.md's rule 5 that a lookalike is always flagged. Other
  accents in that domain are reported: `мылӧ.рф`, and `мы́ло.рф` with U+0301.
- Seen: clean, in From, in Reply-To and as `x@xn--k1abh06e.xn--p1ai`. So is `x@أتصالات.امارات`, with
  U+0623 for U+0627. `--near` makes those only near misses, and `x@жӭк.рф` and `x@ӝэк.рф` are clean
  even with it.

### For the owner to decide
Each of these was seen to pass as clean, with `--near` too unless it says otherwise.
1. **Should `"Ann Lee (Sales)" <x@e.example>` be flagged?** Without the quotes it is, but mail
   programs write them. Only `--near` shows it. NOTES.md has this as intended, and SPEC.md supports
   that. README.md said that such a name is checked without its parentheses, and is being corrected.
2. **Should a field that mail programs read in different ways be listed?** Under Ann's real From,
   `Reply-To: x@acm3.example <ann@acme.example>` counts as Ann's own address. Python's parser reads
   it as x@acm3.example alone, so a reply could go to the forger. README.md names that gap. It doesn't
   name these two, in which Python also finds the stranger's address:
   - `=?utf-8?q?(?= <x@acm3.example>, =?utf-8?q?)?= <ann@acme.example>`, or with `"` for `(` and `)`
   - `Ann Lee <@e.example,x@e.example:ann@acme.example>`, a route that ends in a contact's address
3. **Should a contact's mail be shown if replies go to any stranger?** Ann's real From passes with
   `Reply-To: Billing <pay@freemail.example>`. README.md names this, and it's the easiest way round
   the Reply-To check.
4. **Should a name with a direction override be listed?** `=?utf-8?q?=E2=80=AEeeL_nnA?=` is U+202E
   and "eeL nnA", which displays as "Ann Lee" wherever the override is obeyed.
5. **Should a separator in the middle of a line be doubtful?** If an mbox is cut short and more mail
   is appended, it has a line such as `Please fiFrom x@y.example Tue Jan  5 09:00:00 2027`. A forgery
   from `Ann Lee <x@e.example>` below that is never checked. Nor is one that has `From :` after
   `From root`, which README.md names.
6. **Should an unencoded name that isn't UTF-8 be listed, if the header gives no charset?** The
   contact Иван Петров, in raw Windows-1251, is flagged in a plain message that names that charset.
   It passes in a multipart one, where only the parts name it.
7. **Should a contacts file with an invisible character be refused?** One is easily pasted in. With
   U+200E after "Ann Lee", `Ann Lee <x@e.example>` passes without `--near`. With U+200B after
   `acme.example`, honest mail from there is reported as an imitation.
8. **Are README.md's other gaps still acceptable?** These were tried, and pass as it says: a contact's
   address with another contact's name, a forgery in Sender or Cc, `ΑΝΝ LEE` in Greek capitals,
   `Anne Lee <ann.lee@freemail.example>` and `papermillbilling.example`. Only `--near` shows
   "Ann Lee" with a Cyrillic A, or `mail.acm3.example`.
