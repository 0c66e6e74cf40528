// Reads who a message says that it's from, and where it asks for replies to go.
import ./header { Header }
import ./readings
import ./senders { Flaw, Sender }
import ./stored

// `flaw` is about the From fields. A warning gives no detail of a flaw in Reply-To.
pub data Mail {
  subject: Text?,
  date: Text?,
  senders: List<Sender>,
  flaw: Flaw?,
  replies: List<Sender>,
  has_unreadable_reply: Bool,
  has_doubtful_line: Bool,
}

// Takes a message as it stands in the mbox, with its quoting. Mail programs disagree on which
// sender to show if there are several, so this returns them all.
pub fn read(message: [u8]) -> Mail {
  claim terminates
  claim result.has_doubtful_line == stored.has_doubtful_line(message)

  // A message has no flaw only if it has a sender, and every sender's address could be read.
  claim if result.flaw is none {
    not result.senders.is_empty() and result.senders.all(sender => sender.origin is :whole(_))
  }

  claim result.has_unreadable_reply or result.replies.all(reply => reply.origin is :whole(_))

  header = Header.read(stored.header(message))
  from = readings.merge(header, :from)
  reply_to = readings.merge(header, :reply_to)
  Mail {
    subject: header.decoded("subject"),
    date: header.decoded("date"),
    senders: from.senders,
    flaw: from.flaw,
    replies: reply_to.senders,
    has_unreadable_reply: reply_to.flaw is not none,
    has_doubtful_line: stored.has_doubtful_line(message),
  }
}
