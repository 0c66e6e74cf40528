// Judges a whole message by its addresses: how it's counted, and whether to check it by hand.
import ./directory { Directory }
import ./mail { Mail }
import ./near { NearIndex, Resemblances }
import ./senders { Flaw, Sender }

// A message that's `to_check` is a contact's, with a forged reply address. It gets a warning too.
pub type Outcome = suspicious | to_check | near_miss

// Returns how a message that has an entry is counted.
pub fn outcome(message: Mail, office: Directory) -> Outcome {
  spec is_forged = any reply in message.replies { office.must_flag(reply) }
  claim (result == :to_check) == (is_from_contacts(message, office) and is_forged)
  claim (result == :near_miss)
    == (not is_forged and every sender in message.senders { not office.must_flag(sender) })

  if has_reply_to_check(message, office) { return :to_check }
  is_flagged = any_flagged(message.senders, office) or any_flagged(message.replies, office)
  if is_flagged { :suspicious } else { :near_miss }
}

// Whether a message has senders, and each has a contact's address or verified alternate.
pub spec fn is_from_contacts(message: Mail, office: Directory) -> Bool {
  opaque
  message.senders.size > 0 and every sender in message.senders { office.is_contact(sender.origin) }
}

pub fn is_contacts_mail(message: Mail, office: Directory) -> Bool {
  claim result == is_from_contacts(message, office)

  not message.senders.is_empty() and message.senders.all(sender => office.is_contact(sender.origin))
}

// A contact's mail is never suspicious, but its reply address may still be a forger's.
fn has_reply_to_check(message: Mail, office: Directory) -> Bool {
  is_contacts_mail(message, office) and any_flagged(message.replies, office)
}

fn any_flagged(senders: [Sender], office: Directory) -> Bool {
  claim result == any sender in senders { office.must_flag(sender) }

  senders.any(sender => office.check(sender.names(), sender.origin).is_flagged())
}

pub fn resemblances(sender: Sender, office: Directory, near: NearIndex?) -> Resemblances {
  claim if near is none { result.is_empty() }
  claim if near is some(given) { result == given.check(sender.names(), sender.origin, office) }

  index = near else return Resemblances {}
  index.check(sender.names(), sender.origin, office)
}

// Why a message has to be checked by hand.
pub type Doubt = flaw(Flaw) | bad_name | doubtful_line | mixed_domain | reply_to

// A message gets one warning at most, so the order here says which.
pub fn first_doubt(message: Mail, office: Directory) -> Doubt? {
  if message.flaw is some(flaw) { return :flaw(flaw) }
  if message.senders.any(sender => has_bad_name(sender, office)) { return :bad_name }
  if message.has_doubtful_line { return :doubtful_line }
  if message.senders.any(sender => office.doubts_domain(sender.origin)) { return :mixed_domain }

  doubts_reply = message.has_unreadable_reply
    or message.replies.any(
      reply => has_bad_name(reply, office) or office.doubts_domain(reply.origin)
    )
    or has_reply_to_check(message, office)
  if doubts_reply { :reply_to } else { none }
}

// A contact is never flagged, so their name doesn't have to be read.
fn has_bad_name(sender: Sender, office: Directory) -> Bool {
  sender.has_undecoded_name() and not office.is_contact(sender.origin)
}
