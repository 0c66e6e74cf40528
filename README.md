# lookalike

This command helps someone who handles payments to spot mail that pretends to come from a colleague
or a supplier. You give it a file of your contacts and trusted domains, and an mbox of received mail.
It prints each message whose sender or reply address borrows a contact's name, or uses a lookalike of
a trusted domain, and says why.

## Checking your mail
Build it, and then run it on the example:

    stet build -o tmp/lookalike
    tmp/lookalike example/contacts.json example/inbox.mbox

It prints:

    Message 2: Urgent transfer
      Date: Tue, 5 Jan 2027 10:00:00 +0000
      From: ANN  LEE <ceo.office@freemail.example>
      Reason: borrows the name of the contact Ann Lee <ann@acme.example>

    Message 4: Invoice 114
      Date: Tue, 5 Jan 2027 12:00:00 +0000
      From: Accounts <billing@papermi11.example>
      Reason: papermi11.example imitates the trusted domain papermill.example, with "1" for "l"

    Message 5: Our new bank details
      Date: Tue, 5 Jan 2027 13:00:00 +0000
      From: José Ortiz <jose@xn--ppermill-16g.example>
      Reason: borrows the name of the contact José Ortiz <jose@papermill.example>
      Reason: pаpermill.example imitates the trusted domain papermill.example, with "а" (Cyrillic U+0430) for "a"

    lookalike: 6 messages, 3 suspicious

Give `-` for the mbox to read standard input. Lines that begin with `lookalike:` go to standard error.
The exit code is 0 if all of the mail is clean, 1 if any needs a look, and 2 if the check couldn't
finish.

Add `--near` to also see addresses that only come close. The second example has a Check line, a Near
line and messages to check by hand:

    tmp/lookalike --near example/contacts.json example/doubts.mbox

It prints:

    Message 1: Supplier payment
      From: Ann Lee <ann@acme.example>
      Reply-To: Ann Lee <ann.lee@freemail.example>
      Check: borrows the name of the contact Ann Lee <ann@acme.example>

    lookalike: check message 1 by hand, as its Reply-To field is doubtful: Supplier payment
    Message 2: Invoice 115
      From: Billing <billing@papermil.example>
      Near: papermil.example resembles the trusted domain papermill.example

    lookalike: check message 3 by hand, as a sender's address can't be read: Returned mail
    lookalike: 3 messages, 0 suspicious, 1 near miss, 2 to check by hand

## What to do about it
- **A Reason line** means that the message is suspicious. Don't pay or reply until you've reached the
  person some other way, such as on a phone number that you already have.
- **A Check line** means that the message comes from a contact's address, but replies would go to one
  that looks forged. Don't use Reply. Ask the contact some other way whether that address is theirs.
- **A Near line** means that a name, address or domain is close to one that you know. It may well be
  honest, so compare the two, and confirm it if the message asks for anything.
- **A message to check by hand** couldn't be cleared, and the warning says why. Its From or Reply-To
  field may be malformed, a name may not decode, a domain may mix alphabets, or its body may hide
  another message. Honest mail can be listed too. Open the message's source, and see who really sent
  it and where replies would go.

Once you've confirmed an address, add it to that contact's `verified_alternates`, or add the sender as
a new contact. It then never gets a Reason, Check or Near line. For an honest domain, add it to
`trusted_domains`. That also quiets Near lines about its subdomains, but its senders' names and
addresses are still checked.

## The contacts file
The file is JSON, and only `verified_alternates` may be left out.

    {
      "contacts": [
        {
          "name": "Ann Lee",
          "addresses": ["ann@acme.example"],
          "verified_alternates": ["ann.lee@home.example"]
        }
      ],
      "trusted_domains": ["acme.example", "papermill.example"]
    }

If it has a mistake, such as an invisible character that was pasted in, the command says what's wrong
and exits with 2.

## How it decides
A *stranger* is anyone whose address isn't a contact's address or verified alternate. A stranger is
*flagged*, with a Reason or Check line, if their name is a contact's apart from case and spacing, or
if their domain isn't trusted but has the same *skeleton* as one that is.

A skeleton ignores case, accents, invisible characters and styles such as fullwidth. It takes digits
for letters, `rn` for `m`, `vv` for `w` and `cl` for `d`, and Cyrillic, Greek and Armenian letters for
the Latin ones that they resemble. Punycode (`xn--…`) is decoded first.

With `--near`, a stranger is also shown if their name has all of a contact's words, if their name or
address looks like a contact's address, or if their domain holds a trusted one's main part or is one
typo from that domain. NOTES.md has the exact rules.

## Limits
Exit code 0 only means that no rule applied. What's said here of senders goes for reply addresses too.

### Forgeries that pass even with `--near`
- **A contact's real address** passes, even with another contact's name. The command can't tell if
  that address was forged, or the account was taken over.
- **A reply address that imitates nobody** passes, such as `Billing <pay@freemail.example>`, even in
  a contact's mail.
- **Only From and Reply-To are checked,** and not Sender, Cc, Mail-Reply-To or the body.
- **A name with a word missing, misspelled, joined or split** passes, such as "A. Lee", "Anne Lee",
  "A n n Lee" or "AnnLee", which is how `"Ann""Lee"` and `Ann"Lee"` are read. So does "Accounts
  Payable" for the contact "Accounts", and a name that's only in a comment after `Bob <x@y>`.
- **A name with a circled letter or an unlisted lookalike** passes. Greek capitals are compared in
  lowercase, where Ν is ν and is taken for v.
- **A reversed name** passes, such as "eeL nnA" after U+202E, which may be shown from right to left.
- **A name that's valid in its charset but was meant in another** passes, such as a Cyrillic one under
  `charset=iso-8859-1`, or little-endian `utf-16` with no byte-order mark.
- **An address with another skeleton** passes, such as `ann.lee@hone.example` or
  `ann.lee@freemail.example`. In a name, a contact's address passes if it's reworded or in Punycode,
  or touches a letter, a digit or `|`.
- **A domain that's further off** passes. Its main part may be joined to more, as in
  `papermillbilling.example` or `papermill_billing.example`. It may have a typo and another change, as
  in `papermil.test`, `mail.papermil.example` or `paprmil.example`, or a typo in a short name, such as
  `usps.example` for `ups.example`.
- **Any subdomain of a trusted domain** passes, even if strangers can register one there.
- **A lookalike address outside the brackets** is missed. `x@acm3.example <z@y.example>` and the route
  `<@a,x@acm3.example:z@y.example>` are read as mail from z, even if z is a contact, but a mail
  program may reply to x.
- **An address that encoded words seem to enclose** is missed. Only Ann's is found in
  `=?utf-8?q?(?= <x@acm3.example>, =?utf-8?q?)?= <ann@acme.example>`, or with `"` for the parentheses.
- **A hidden message** can be missed. An odd separator, such as `From root`, is taken for a line of
  the body, so what follows isn't checked or numbered. That gets no warning if the hidden message has
  no From field, writes it as `From :`, or has it after an empty line or a lone CR. Nor does a
  separator that follows a byte-order mark, NULs, or the last line of a file that was cut short.

### Forgeries that pass without `--near`
The option shows most of these.
- **A name that isn't quite a contact's** passes, such as "Ann Lee" with a Cyrillic A or an invisible
  character, "Lee, Ann", `'Ann Lee'`, "YILMAZ" for "Yılmaz", or a name that holds Ann's address.
- **A name that's wrapped or has more in parentheses** may pass. `Ann Lee (Sales) <x@y>` is flagged,
  but not if the name is quoted or encoded, as it usually is. Nor are `x@y (Ann Lee (Sales))` and
  `=?utf-8?q?=22Ann_Lee=22?=`.
- **A contact's name with punctuation** has to be written just so. `Billing @ Papermill, Ltd` and
  `Robert "Bob" Ray` are missed unless they're in quotes, with any inner ones escaped. For the contact
  `Bob Ray (Accounts)`, so are `Bob Ray`, `Bob Ray (Accounts) ()` and `Bob Ray <x@y> (Accounts)`.
- **A domain with another skeleton** passes. Trusting `acme.example` catches `acm3.example`, but not
  `mail.acm3.example`, `acm3.test` or `acne.example`. So list each subdomain that a supplier uses.
- **An unlisted lookalike letter** passes, unless its label mixes Latin with Cyrillic, Greek or
  Armenian. The list in src/skeleton.stet is chosen by hand, and is smaller than Unicode's. So the
  all-Cyrillic `аҫе.example` passes for `ace.example`, and so can an unusual Latin letter or a Cherokee
  one. A stroke or a tail, as on ҫ or ґ, isn't an accent, and mathematical letters such as 𝐚 don't
  count as Latin.
- **A domain with the other Greek sigma** passes, such as `οδοσ.example` or `ΟΔΟΣ.example` for
  `οδος.example`. A skeleton takes ς for c, and σ for o.

### Forgeries that are only listed
A forgery in a malformed field may get a warning and no entry. That goes for `Ann Lee x@y`, the group
`Ann Lee: x@y;` and a field that's hidden behind a lone CR.

### Time and memory
With `--near` and an office of 5,000 contacts and domains, 100,000 messages take about 2 seconds. Each
message is held in memory whole, and a field has no size limit, since mail servers limit headers. A
10 MB field of short addresses takes about 1.1 GB. Others of that size, made to be costly, took 4 GB or
half a minute. If memory runs out, the rest of the mail isn't checked.

## What's proved
These hold for any contacts and trusted domains, but they start from the names and addresses that
were read. Reading them is only tested, and so is which of them count as the same or alike. A forgery
that's misread can still pass as clean.

- Only a stranger is ever flagged, and that happens exactly when "How it decides" says, even if only
  their name or their domain could be read.
- Mail whose senders are all contacts is never suspicious. A flagged reply address in it is always
  shown, with Check lines, and the message isn't a near miss. Any other message is suspicious exactly
  when a sender or reply address is flagged, with `--near` or without.
- A reply address is skipped exactly when it repeats a sender and skipping it hides no contact's name.
  Skipping one never makes a forgery clean.
- A message gets an entry exactly when an address in it is flagged or near. Each address that isn't
  skipped gets a line for every contact and trusted domain that it's flagged for, and no other. Reply
  addresses come last, and only if they're flagged or near. If one is shown, so is every sender.
- Only a stranger gets Near lines, and for exactly the contacts and trusted domains that they're near
  and aren't flagged for. Those follow the address's other lines, which `--near` doesn't change.
- A message gets a warning if it has no sender, an address can't be read, its body has a line that may
  start another message, or it has a Check line. So does one in which a stranger's name was found not
  to decode, or a stranger's domain was found to mix alphabets and is neither trusted nor flagged.
- No line of an entry or a warning holds a line break or another control character.
- Every message that's found in the mbox is checked against the contacts that were read, and its entry
  and warning are printed, unless the check couldn't finish. A check exits with 0 only if it reached
  the end with nobody flagged, no warning and no near miss.
- Reducing a skeleton again changes nothing. That rests on a check of each character as it's reduced.
  That no character fails the check is only tested.
- No index, sum or division in this program's own code can crash it, short of a count past 2^63.
  Reading an address, judging a sender and wording the report can't crash in a library either. Reading
  a header and wording its entry always come to an end, but how soon isn't proved.

The proofs take it that the claims of Stet's libraries hold, and that memory doesn't run out.

## What's only tested
- Reading the mbox and the contacts file is only tested, and so is that the libraries for those and
  for mail headers don't crash.
- So is finding the names and addresses in a header, in their order, and noticing a field that's
  malformed or hidden or a name that doesn't decode. The tests draw names and addresses in each form
  that mail allows, and try forgeries beside random bytes, jumbled syntax, stray lines and charsets.
- So is which names, addresses and domains are the same, which characters look alike and which
  domains mix alphabets. The tests have their own copy of the list of lookalikes, so change both
  together.
- For `--near`, cutting up names and domains, the skeleton of a name or an address, and the choice and
  order of a sender's Near lines are compared with a slow model.
- The report's wording, numbering and counts are only tested, with the confused characters that it
  names, the comments that it prints and which of several warnings it gives.
- Tests also show that sound mail gets no warning and exits with 0, that a wrong command line doesn't,
  and which of 1 and 2 is given. Scripts try a large office, a 300 MB message and hostile headers.

To run the proofs and the tests, use `stet prove` and `stet test --scripts`.
