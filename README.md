# lookalike

Reads an mbox of received mail, and prints each message whose sender or reply address borrows a
contact's name or uses a lookalike of a trusted domain. It checks only the From and Reply-To fields,
so it can't tell if a contact's real address was forged or their account was taken over.

    stet build -o tmp/lookalike
    tmp/lookalike example/contacts.json example/inbox.mbox

One of the three messages that this prints is:

    Message 4: Invoice 114
      Date: Tue, 5 Jan 2027 12:00:00 +0000
      From: Accounts <billing@papermi11.example>
      Reason: papermi11.example imitates the trusted domain papermill.example, with "1" for "l"

Give `-` for the mbox to read standard input. Messages that have to be checked by hand are listed on
standard error, and a count of the messages follows. The exit code is 0 if all of the mail is clean,
1 if any is suspicious, is a near miss or has to be checked by hand, and 2 if the check couldn't
finish.

Each message is held in memory whole, and a From or Reply-To field has no size limit, since mail
servers limit headers. A 10 MB field of short addresses takes about 1.1 GB of memory, and one that
was made to be costly took 4 GB. If memory runs out, the rest of the mail isn't checked. With
`--near` and an office of 5,000 contacts and domains, 100,000 messages take about 2 seconds, and a
10 MB name that was made to be costly took half a minute.

## The contacts file
It's JSON, and only `verified_alternates` may be left out.

    {
      "contacts": [
        {
          "name": "Ann Lee",
          "addresses": ["ann@acme.example"],
          "verified_alternates": ["ann.lee@home.example"]
        }
      ],
      "trusted_domains": ["acme.example", "papermill.example"]
    }

The file is refused, with exit code 2, if a name, address, alternate or trusted domain holds a Unicode
format character (category Cf), since those are easily pasted in unseen. The message says where, as
in `contact 1's name has the format character U+200E`. U+200C and U+200D are allowed, as some scripts
need them, and they count as part of the text.

## What counts as a lookalike
A name is borrowed if it's a contact's, apart from case and spacing. `Bob Ray (Accounts)` is checked
both whole and as `Bob Ray`. But if its parentheses are inside quotes or an encoded word, as mail
programs usually write them, it's only checked whole.

Two domains look alike if they reduce to the same *skeleton*. That ignores case, accents, invisible
characters and styles such as fullwidth, in every script. It joins each digit to a letter (`0` to `o`, `1` to `l`
and `i`, and so on), `rn` to `m`, `vv` to `w` and `cl` to `d`, and Cyrillic, Greek and Armenian
letters to the Latin ones that they resemble. Punycode (`xn--…`) is decoded first. The list is in
src/skeleton.stet. It's chosen by hand, and is smaller than Unicode's list of confusables.

## Where replies go
A forger can put a harmless address in From, even a contact's, and their own in Reply-To. So each
address in each Reply-To field is checked, with its name, as a sender is. What this page says of
senders and From fields, including what gets past, applies to those too.

    Message 1: New bank details
      From: Billing <billing@papermill.example>
      Reply-To: Billing <billing@papermi11.example>
      Reason: papermi11.example imitates the trusted domain papermill.example, with "1" for "l"

A reply address is shown only if it has a Reason or Near line, and then every sender is shown above
it. One whose name and address are letter for letter a sender's is skipped, unless that would hide a
contact's name. A message counts once, however many of its addresses are shown.

A contact's mail is never flagged, but its reply address may be a forger's. So if a message has
senders, and each has a contact's address or verified alternate, its reply addresses get Check lines
in place of Reason lines:

    Message 1: New bank details
      From: Ann Lee <ann@acme.example>
      Reply-To: Ann Lee <ann+bills@acme.example>
      Check: borrows the name of the contact Ann Lee <ann@acme.example>

Such a message is listed to be checked by hand, and counts neither as suspicious nor as a near miss.
In all else, what this page says of a Reason line goes for a Check line.

## Near misses
    tmp/lookalike --near example/contacts.json example/inbox.mbox

`--near` also shows senders who only come close. They may be honest, so a message with Near lines
and no Reason is counted as a *near miss*, and not as suspicious. The example has none, but one
looks like this:

    Message 7: Invoice 115
      From: Lee, Ann <billing@papermil.example>
      Near: the name resembles the contact Ann Lee <ann@acme.example>
      Near: papermil.example resembles the trusted domain papermill.example

A sender with Near lines and no Reason is printed with any comments before its `<`, as in
`Payroll (Ann Lee) <x@e.example>`, since those may be what's near.

Each sender whose address isn't a contact's or a verified alternate gets three more checks.
- **A name** is near a contact's if it has all of that contact's words, in any order, among any
  others. Words are runs of letters and digits, and match if their skeletons do. Initials and repeats
  don't count. If the contact has one word, the name must have no other, and if they have none,
  nothing is near. Names are checked with their parentheses and without.
- **An address** of a contact's, or an alternate, is near if the sender's whole address has its
  skeleton, or if the name's skeleton holds that with no letter directly before or after.
- **A domain** is near a trusted one if it has that one's *stem*, which is what's left without the
  last label and then without `.co`, `.com` or `.org`. Skeletons are cut at dots and hyphens, and the
  stem's parts have to come in a row, as in `mail.papermi11.example` or `papermill-billing.test`. If
  the stem has four characters or more, a domain is also near if it's one typo from the whole trusted
  domain: a character added, dropped or changed, or two neighbors swapped. A trusted domain of one
  label has no stem, so nothing is near it. A trusted domain or its subdomain is near no domain.

To quiet an honest near miss, confirm it by some other route than mail, and edit the contacts file.
- **For a person,** add the address to that contact's `verified_alternates`, or add the sender as a
  contact of their own. That address then never gets a Reason or Near line, whatever its name.
- **For a domain,** add it to `trusted_domains`. That covers its subdomains too, but its senders'
  names and addresses are still checked.

## What's listed to be checked by hand
- **A sender that can't be read,** as when the From field is missing or malformed. A forgery
  such as `Ann Lee x@y` or the group `Ann Lee: x@y;` is only listed, with no entry in the report. A
  field that runs into a line that isn't indented is listed too, and is checked with that line and
  without it.
- **A stranger's name that can't be decoded.** It has an encoded word with an unknown charset or
  invalid bytes. Or it's unencoded and isn't UTF-8, and the header's Content-Type doesn't name a known
  charset in which it's valid.
- **A message that may hide another.** An odd separator, such as `From root`, is taken for a line of
  the body, so what follows it isn't checked or numbered. A line of a body is *doubtful* if it begins
  with `From ` as it stands in the file, and a line that begins with `From:`, in any case, follows it
  before the next empty line. The message that holds it is listed, whoever sent it, so honest mail
  with such lines is listed too. A quoted `>From ` line is never doubtful.
- **A domain that mixes alphabets.** One of its labels, with any Punycode decoded, has both a Latin
  letter and a Cyrillic, Greek or Armenian one, as in `aҫme.example`. That doesn't apply to a
  contact's address, a trusted domain, or a domain that's reported as imitating one.
- **A doubtful Reply-To field.** That's one that would be listed if it were a From field, except
  that it may be missing or blank. A field with a Check line is doubtful too. A message gets one
  warning at most, and this one comes last.

## What still passes as clean
Exit code 0 means that none of the rules above applied. Without `--near`, these forgeries get past
all of them.
- **A contact's address or verified alternate,** even with another contact's name.
- **A reply address that imitates nobody.** It isn't suspicious just for differing from the sender, so
  mail from a contact passes with `Reply-To: Billing <pay@freemail.example>`.
- **A forgery anywhere else,** such as in Sender, Cc, Mail-Reply-To or the body. Those aren't checked.
- **A name that isn't quite a contact's:** "Ann Lee" with a Cyrillic A or an invisible character,
  "Lee, Ann", `'Ann Lee'`, "YILMAZ" for "Yılmaz", or a name that is or holds Ann's address.
  So is "eeL nnA" after U+202E, which a mail program may show from right to left.
- **A contact's name with more in parentheses, if it's quoted or encoded,** such as
  `"Ann Lee (Sales)"` for the contact Ann Lee.
- **A name that's wrapped once more:** `=?utf-8?q?=22Ann_Lee=22?=`, which has its quotes inside the
  encoded word, or `x@y (Ann Lee (Sales))`.
- **A name whose punctuation is read as syntax.** `"Ann""Lee"` and `Ann"Lee"` are read as "AnnLee".
  The contacts `Billing @ Papermill, Ltd` and `Robert "Bob" Ray` are missed unless they're in quotes,
  with any inner ones escaped.
- **A name that's valid in its charset, but was meant in another,** such as a Cyrillic one under
  `charset=iso-8859-1`, or little-endian `utf-16` with no byte-order mark.
- **A name whose parentheses differ or are elsewhere.** For the contact `Bob Ray (Accounts)`, that
  includes `Bob Ray`, `Bob Ray (Accounts) ()` and `Bob Ray <x@y> (Accounts)`.
- **A domain with another skeleton.** Trusting `acme.example` catches `acm3.example`, but not
  `mail.acm3.example`, `acm3.test` or `acne.example`. So list each subdomain that a supplier uses.
- **An unlisted lookalike letter, unless its label mixes Latin with Cyrillic, Greek or Armenian.**
  The label may be all Cyrillic, as `аҫе.example` is for `ace.example`. Or the letter may be an
  unusual Latin one, or from another alphabet, such as Cherokee. A stroke or a tail that Unicode
  doesn't split off, as on ҫ or ґ, makes another letter and isn't an accent. Mathematical letters
  such as 𝐚 don't count as Latin.
- **A domain with the other Greek sigma,** such as `οδοσ.example` or `ΟΔΟΣ.example` for
  `οδος.example`. A skeleton takes ς for c, and σ for o.
- **A lookalike address outside the brackets.** `x@acm3.example <z@y.example>` is read as mail from z,
  and so is the route `<@a,x@acm3.example:z@y.example>`. That's so even if z is a contact, and a mail
  program may reply to x.
- **An address that encoded words seem to enclose.** In
  `=?utf-8?q?(?= <x@acm3.example>, =?utf-8?q?)?= <ann@acme.example>`, or with `"` for the parentheses,
  only Ann's address is found.
- **A hidden message with no doubtful line.** After an odd separator, it may have no From field,
  write it as `From :`, or have it after an empty line or a lone CR. Or its separator may not begin a
  line, as when mail is appended to a file that was cut short, or follows a byte-order mark or NULs.

`--near` shows most of the names and domains in that list. It doesn't help with the first three or
the last three, or with a name that's reversed or in another charset, and these get past it too:
- **A name with a word missing, misspelled, joined or split:** "A. Lee", "Anne Lee", "AnnLee",
  `"Ann""Lee"` or "A n n Lee". So does "Accounts Payable" for the contact "Accounts", a name that's
  only in a comment after `Bob <x@y>`, and one with a circled letter or an unlisted lookalike. Greek
  capitals are compared in lowercase, where Ν is ν and passes for v.
- **An address with another skeleton,** such as `ann.lee@hone.example` or `ann.lee@freemail.example`.
  In a name, one gets past if it's reworded or in Punycode, or touches a letter, a digit or `|`.
- **A stem that's joined to more,** as in `papermillbilling.example` or `papermill_billing.example`.
- **A typo with any other change,** as in `papermil.test`, `mail.papermil.example` or
  `paprmil.example`, and a typo in a short stem, such as `usps.example` for `ups.example`.
- **Any subdomain of a trusted domain,** even if strangers can register one there.

## What's proved
These rules hold for any contacts and trusted domains, but they start from what was read. Finding the
names and addresses in a header is only tested, and so is noticing one that's malformed, can't be
decoded or mixes alphabets. So is deciding which names or addresses are the same, and which
characters look alike. A forgery that's misread can still pass as clean.

A *stranger* is anyone whose address isn't a contact's address or verified alternate. These four rules
hold for senders and reply addresses alike, and a Check line counts as flagging an address:
- Only a stranger is ever flagged.
- A stranger is flagged for a name exactly when it's a contact's, apart from case and spacing.
  Whether it's also read without its parentheses is only tested.
- A stranger is flagged for a domain exactly when it isn't trusted, and has a trusted one's skeleton.
- A name or domain that was read is checked even if the rest of the address can't be read.

In the report:
- Mail whose senders are all contacts is never suspicious. A flagged reply address in it is always
  shown, with Check lines in place of Reason lines, and the message isn't a near miss.
- Any other message is suspicious exactly when a sender or reply address is flagged, with `--near` or
  without. So no reply address excuses a sender, and skipping one never makes a forgery clean.
- A reply address is skipped exactly when it repeats a sender's name and address, unless skipping it
  would hide a contact's name.
- A message gets an entry exactly when an address in it is flagged or has a Near line.
- An entry has a Reason or Check line for each contact and trusted domain that a sender or reply
  address is flagged for, and no other. A skipped reply address gets no lines.
- Reply addresses follow the senders, and are shown only with a Reason or Near line. If one is shown,
  so is every sender.
- No line of an entry or a warning holds a line break or another control character.

A message gets a warning, to check it by hand, if:
- No sender was found, or a sender's or reply address couldn't be read.
- A stranger's name, in From or Reply-To, was found not to have been decoded.
- A stranger's domain, in either field, was found to mix alphabets, and is neither trusted nor
  flagged.
- Its senders are all contacts, and a reply address is flagged.
- Its body has a doubtful line. Finding those lines is proved too, once the mbox has been split into
  messages.

With `--near`, where cutting names into words and domains into stems and parts is only tested:
- Only a stranger ever gets a Near line.
- A stranger gets one for exactly the contacts and trusted domains that they're near, by the rules in
  "Near misses", and have no Reason for. Again, a skipped reply address gets none.
- Near lines follow an address's Reason lines, which are the same as without the option.

It's also proved that:
- Reducing a domain's skeleton again changes nothing. That rests on a check of each character as it's
  reduced, which would leave one that failed as it is. That none fails is only tested.
- Every message that's found in the mbox is checked against the contacts that were read, and its entry
  and warning are printed, unless the check couldn't finish.
- A check exits with 0 only if it reached the end of the mbox with nobody flagged, no warning and,
  with `--near`, no near miss.
- No index, sum or division in this program's own code can crash it, apart from counts that would
  have to pass 2^63. Reading an address, judging a sender and wording the report can't crash in a
  library either.
- Reading a message's header and wording its entry always come to an end. How soon isn't proved.

The proofs take it that the claims of Stet's libraries hold, and that memory doesn't run out.

## What's only tested
- Reading the mbox and the contacts file, and that the libraries for those and for mail headers don't
  crash. From fields are drawn as arbitrary bytes, and as jumbles of their own syntax. Bodies are
  drawn from odd separators, quoted lines and From fields. Every format character is tried in each
  place in the contacts file.
- Reading the From field, and noticing a malformed one or a name that wasn't decoded. Addresses are
  drawn, listed in one spelling and sent from in another. Names are drawn, and written as words,
  quoted strings, encoded words, comments and mixtures of those, alone and beside other senders.
  They're also split anywhere into words with byte-order marks, and drawn as raw bytes under each
  kind of charset. Forgeries are tried beside drawn stray lines, bytes, charsets and disguised dots,
  and in headers that end in each way. Names with parentheses are drawn in sound and malformed
  fields.
- Reading Reply-To fields, noticing a malformed or hidden one, and putting their addresses in the
  header's order, which has a check that would end the run if it lost track of one. Jumbles are
  compared with the same text in From, and are tried beside forged senders and reply addresses.
- Which domains mix alphabets. Labels are drawn, and every Cyrillic, Greek and Armenian letter is
  tried in a trusted domain.
- Which spellings are the same address or domain, how names are folded, and which characters
  look alike. The tests have their own copy of the list of lookalikes, so change both together.
  Every character is tried against its other cases, and without its accents and style.
- Cutting a name into words and a domain into its stem and parts, and the skeleton of a name or an
  address. The order of Near lines, that a contact gets only one, and which one that is. Drawn
  offices and senders are compared with a slow model of those rules.
- Finding the confused characters, the report's wording and numbering, which comments are printed,
  which of several warnings is given, and the summary with its counts.
- That sound mail gets no warning and exits with 0, that a wrong command line doesn't, and which of
  the exit codes 1 and 2 is given.
- That it copes with a large office, a 300 MB message and hostile headers.
