// Many messages repeat their sender in Reply-To, and the report needn't give that twice.
import ./address { Origin }
import ./directory { Directory }
import ./mail { Mail }
import ./senders { Sender }

// Leaves out each reply address that only repeats a sender.
pub fn unrepeated_replies(message: Mail, office: Directory) -> List<Sender> {
  claim every reply in result { message.replies.has(reply) }
  claim every reply in message.replies {
    result.has(reply) == not is_repeat(reply, message.senders, office)
  }

  // Skipping never hides a forgery.
  claim every reply in message.replies {
    if office.must_flag(reply) {
      result.has(reply) or any sender in message.senders { office.must_flag(sender) }
    }
  } by {
    if not result.has(reply) and every sender in message.senders { not office.must_flag(sender) } {
      repeat_is_harmless(reply, message.senders, office)
    }
  }

  if message.replies.is_empty() { return [] }

  shown = Set.of(message.senders.map(sender => as_shown(sender)))
  checked = names_and_origins(message.senders)
  message.replies.filter(reply => {
    prove shown.has(as_shown(reply))
      == any sender in message.senders { as_shown(sender) == as_shown(reply) }
    prove checked.has((reply.name, reply.origin)) == any sender in message.senders {
      sender.origin == reply.origin and goes_by(sender, reply.name)
    }

    is_kept = not shown.has(as_shown(reply)) or adds_name(reply, checked, office)
    prove is_kept == not is_repeat(reply, message.senders, office)
    is_kept
  })
}

// `Ann Lee (Sales)` looks the same in quotes, but only without them is it also checked as Ann Lee.
fn adds_name(reply: Sender, checked: Set<(Text, Origin)>, office: Directory) -> Bool {
  claim result
    == ((office.has_name(reply.name) and not checked.has((reply.name, reply.origin)))
      or any whole in reply.whole_names {
        office.has_name(whole) and not checked.has((whole, reply.origin))
      })

  reply.names().any(name => office.has_name(name) and not checked.has((name, reply.origin)))
}

// Whether a sender has the same name and address, and none of a contact's names is new.
spec fn is_repeat(reply: Sender, senders: [Sender], office: Directory) -> Bool {
  (any sender in senders {
    sender.whole_name() == reply.whole_name()
      and sender.written_address == reply.written_address
      and sender.origin == reply.origin
  })
    and not is_new(reply.name, reply.origin, senders, office)
    and every whole in reply.whole_names { not is_new(whole, reply.origin, senders, office) }
}

spec fn is_new(name: Text, origin: Origin, senders: [Sender], office: Directory) -> Bool {
  office.has_name(name)
    and not any sender in senders { sender.origin == origin and goes_by(sender, name) }
}

proof fn repeat_is_harmless(reply: Sender, senders: [Sender], office: Directory) {
  require is_repeat(reply, senders, office)
  require every sender in senders { not office.must_flag(sender) }
  claim not office.must_flag(reply)
}

spec fn goes_by(sender: Sender, name: Text) -> Bool {
  name == sender.name or sender.whole_names.has(name)
}

fn names_and_origins(senders: [Sender]) -> Set<(Text, Origin)> {
  claim every sender in senders {
    result.has((sender.name, sender.origin))
      and every whole in sender.whole_names { result.has((whole, sender.origin)) }
  }

  claim every pair in result {
    any sender in senders { sender.origin == pair.1 and goes_by(sender, pair.0) }
  }

  var pairs = Set<(Text, Origin)>()
  for sender in senders {
    for name in sender.names() { pairs.add((name, copy sender.origin)) }
  }

  pairs
}

fn as_shown(sender: Sender) -> (Text, Text, Origin) {
  (sender.whole_name(), sender.written_address, sender.origin)
}
