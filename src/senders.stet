// Who a From or Reply-To field names, as far as that can be read.
import ./address { Origin }
import ./encoded_words

// A reply address is read and checked as a sender is, so it has this type too.
//
// `name` leaves out any comments, but some mail programs show those. So `whole_names` has the name
// with them, once for each way of reading the field that gives a different one.
//
// `has_invalid_bytes` says that an unencoded name at this address is valid neither in UTF-8 nor in
// the header's charset. The parser has then guessed that it's in Windows-1252.
pub data Sender {
  name: Text,
  whole_names: List<Text> = [],
  has_invalid_bytes: Bool = false,
  written_address: Text,
  origin: Origin,
}

pub fn Sender.names(self) -> List<Text> { @whole_names + [@name] }

pub fn Sender.whole_name(self) -> Text { @whole_names.first() else @name }

pub fn Sender.has_undecoded_name(self) -> Bool {
  @has_invalid_bytes or is_undecoded(@name) or @whole_names.any(name => is_undecoded(name))
}

// The parser puts U+FFFD in place of invalid bytes. A mail program might show a contact's name for
// those, or for a word that wasn't decoded.
fn is_undecoded(name: Str) -> Bool {
  encoded_words.has_undecoded_word(name) or name.contains("\u{fffd}")
}

// Why the senders that were read may not be the ones that a mail program would show.
pub type Flaw = no_sender | malformed | group | bad_address | hidden_field | stray_line

pub data Addresses { senders: List<Sender>, flaw: Flaw? }
