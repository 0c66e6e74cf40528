// lookalike [--near] CONTACTS MBOX
//
// Prints each message whose sender or reply address borrows a contact's name or imitates a trusted
// domain.

// A panic on one message would leave the rest unchecked.
must only panic explicitly

import cli
import io
import system
import extra/mbox
import ./contacts_file
import ./directory { Directory }
import ./judgment
import ./mail
import ./near { NearIndex }
import ./repeats
import ./report

// Flags mail whose From or Reply-To has a borrowed name, or a lookalike of a trusted domain. Exits
// with 0 if all of the mail is clean, 1 if any needs a look, and 2 if the check couldn't finish.
data Options {
  near: Bool,            // also show addresses that come close to a contact or a trusted domain
  contacts: cli.File,    // the JSON file of contacts and trusted domains
  mbox: cli.FileOrDash,  // the received mail, or - for standard input
}

Options is cli.Cli { contacts as "CONTACTS", mbox as "MBOX" }

// A message may count as doubtful as well as suspicious or a near miss.
data Tally {
  messages: Int = 0,
  entries: Int = 0,
  suspicious: Int = 0,
  near_misses: Int = 0,
  doubtful: Int = 0,
}

fn Tally.is_clean(self) -> Bool { @entries == 0 and @doubtful == 0 }

fn check_mbox(path: Path?, office: Directory, near: NearIndex?) -> Tally {
  // Every message, to the end of the file, is read and is judged against this office.
  claim if succeeds {
    last mbox.Reader.next returned none
      and after mbox.Reader.next returned some(stored) { mail.read(stored.bytes) called }
      and after mail.read returned message { report.describe(_, message, office, near) called }
      and after mail.read returned message { report.warning(_, message, office) called }
  }

  // Each entry and each warning is printed, and nothing but an entry is written to the report.
  claim if succeeds {
    after report.describe returned some(entry) {
      io.write_stdout("{entry.lines.join("\n")}\n\n") returned _
    }
  }

  claim if succeeds {
    after report.warning returned some(line) { io.print_error("lookalike: {line}") called }
  }

  claim before io.write_stdout(text) {
    last report.describe returned some(entry) and text == "{entry.lines.join("\n")}\n\n"
  }

  // A message that needs a look is never counted as clean.
  claim if succeeds and result.is_clean() {
    every mail.read(_) returned message {
      message.flaw is none
        and not message.has_doubtful_line
        and not message.has_unreadable_reply
        and every sender in message.senders + message.replies {
          not office.must_flag(sender)
            and (office.is_contact(sender.origin) or not sender.has_undecoded_name())
            and not office.doubts_domain(sender.origin)
        }
    }
  }

  claim if succeeds and result.is_clean() {
    every mail.read(_) returned message {
      every sender in message.senders + repeats.unrepeated_replies(message, office) {
        judgment.resemblances(sender, office, near).is_empty()
      }
    }
  }

  var input = io.reader_or_stdin(path), reader = mbox.Reader.new(), tally = Tally {}

  // Otherwise a sender could stop the check with a huge message, or hide the next one in their own.
  reader.max_message_bytes = system.no_limit
  reader.trusts_content_length = false

  // Otherwise a quoted ">From " line couldn't be told from an odd separator.
  reader.keeps_quoting = true

  while reader.next(() => input.next()) is some(stored) {
    invariant tally.entries >= 0 and tally.doubtful >= 0

    tally.messages += 1
    message = mail.read(stored.bytes)
    if report.describe(tally.messages, message, office, near) is some(entry) {
      tally.entries += 1
      match entry.outcome {
        :suspicious => tally.suspicious += 1
        :near_miss => tally.near_misses += 1
        :to_check => {}  // It's counted with its warning.
      }

      io.write_stdout("{entry.lines.join("\n")}\n\n")
    }

    if report.warning(tally.messages, message, office) is some(warning) {
      tally.doubtful += 1
      io.print_error("lookalike: {warning}")
    }
  }

  tally
}

fn Tally.summary(self) -> Text {
  var text = "{@messages.with_noun("message", "messages")}, {@suspicious.with_commas()} suspicious"
  if @near_misses > 0 {
    text.add(", {@near_misses.with_noun("near miss", "near misses")}")
  }

  if @doubtful > 0 { text.add(", {@doubtful.with_commas()} to check by hand") }
  text
}

fn give_up(message: Str) -> u8 { io.report(2, "lookalike: {system.unquoted_line(message)}") }

fn main() -> u8 {
  // Apart from --help, it exits with 0 exactly when a finished check found nothing.
  claim (result == 0)
    == (cli.report returned 0 or any check_mbox(_, _, _) returned tally { tally.is_clean() })

  // The check is of the mbox that was named, against the contacts that were read.
  claim before check_mbox(path, checked_against, _) {
    last cli.read<Options> returned chosen
      and path == chosen.mbox.path()
      and last contacts_file.parse returned parsed
      and checked_against == parsed
  }

  // Near misses are looked for just when they were asked for, and in the same office.
  claim before check_mbox(_, checked_against, wanted) {
    last cli.read<Options> returned chosen
      and (wanted is not none) == chosen.near
      and if wanted is some(index) {
        index.contacts == checked_against.contacts
          and index.trusted_domains == checked_against.trusted_domains
      }
  }

  options = cli.read<Options>("lookalike") catch e { return cli.report(e) }
  office = contacts_file.parse(io.read(options.contacts.path())) catch e {
    return match e {
      io.Error(error) => give_up(error.unquoted())
      contacts_file.InvalidContacts(invalid) =>
        give_up("{options.contacts.text()}: {invalid.message}")
    }
  }

  near: NearIndex? = if options.near { NearIndex(office) } else { none }
  tally = check_mbox(options.mbox.path(), office, near) catch e {
    return match e {
      io.Error(error) => give_up(error.unquoted())
      else => give_up("{options.mbox.text()}: {e}")
    }
  }

  io.print_error("lookalike: {tally.summary()}")
  if tally.is_clean() { 0 } else { 1 }
}
