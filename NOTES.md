# Notes

## Open questions about the spec
1. **Should a subdomain of a lookalike be flagged?** The spec flags a domain only when its skeleton
   equals a trusted one's, so trusting `paypal.com` catches `paypa1.com` but not `mail.paypa1.com`.
   For now, list each subdomain that a supplier really sends from.
2. **Should a lookalike display name be flagged?** The spec folds only case and space, so "Ann Lee"
   with a Cyrillic A or an invisible character in it isn't flagged, and nor is "Lee, Ann".
3. **Should one contact be able to use another's name?** The spec says that a contact's address is
   never flagged, so "Ann Lee" from Bob's address isn't, although that address isn't Ann's.

## Rules that must always hold
1. Mail from one of a contact's addresses or verified alternates is never flagged.
2. Reducing a skeleton again changes nothing.
3. A domain is said to imitate a trusted one only if their skeletons are equal and they differ.
4. A name is said to be borrowed only if it's a contact's name, apart from case and spacing, and the
   address isn't that contact's.
5. A stranger who uses a contact's name, or a lookalike of a trusted domain, is always flagged.
6. A message whose sender can't be read is never passed as clean.
7. Nothing in a message can forge a line of the report, or send a command to the terminal.
