// Mail programs read an odd field in different ways, and a forger can aim at any of them. So this
// reads each field in every way that could give another sender, and merges what it finds.
import ./address { Origin }
import ./encoded_words { with_quoted_words_apart }
import ./header { FieldKind, Fields, Header }
import ./mailboxes
import ./senders { Addresses, Flaw, Sender }

// Those that end in `apart` keep the space between encoded words that are quoted, as some mail
// programs do.
type Way =
  | joined  // as the parser gives it, which is the main reading
  | joined_apart
  | as_sent  // without its stray lines, and not converted
  | as_sent_apart
  | in_charset  // converted from the header's charset, even though some bytes aren't valid in it
  | in_charset_apart
  | in_utf8  // only to tell which names are valid UTF-8, so it adds no sender

data Reading { way: Way, field_at: Int, text: List<u8> }

// Returns every reading that the fields have. A sound field has only the main one.
fn all_readings(fields: Fields, header: Header) -> List<Reading> {
  var readings = List<Reading>(), not_utf8 = List<(Int, [u8])>()
  for at, text in fields.joined {
    add_pair(edit readings, :joined, :joined_apart, at, text)
    if text.utf8() is none { not_utf8.push((at, text)) }
  }

  for at, text in fields.as_sent {
    if fields.joined.get(at) != text { add_pair(edit readings, :as_sent, :as_sent_apart, at, text) }
  }

  if not not_utf8.is_empty() and header.charset() is some(charset) {
    for (at, text) in not_utf8 {
      add_pair(edit readings, :in_charset, :in_charset_apart, at, charset.convert(text))
    }
  }

  for (at, text) in not_utf8 {
    readings.push(Reading { way: :in_utf8, field_at: at, text: text.utf8_lossy().into_bytes() })
  }

  readings
}

fn add_pair(edit readings: List<Reading>, way: Way, way_apart: Way, field_at: Int, text: [u8]) {
  readings.push(Reading { way, field_at, text })
  if with_quoted_words_apart(text) is some(apart) {
    readings.push(Reading { way: way_apart, field_at, text: apart })
  }
}

// Returns every sender of the main reading, and those of the others who might be shown instead.
pub fn merge(header: Header, kind: FieldKind) -> Addresses {
  fields = header.fields(kind)
  readings = all_readings(fields, header)

  // What another reading adds comes last in From, but stays in the header's order in Reply-To.
  needs_order = kind == :reply_to and readings.size > fields.joined.size
  Findings { main, others, flaw: main_flaw } = take read_each(readings, needs_order)
  var kept = main
  main_size = kept.size

  add_new(edit kept, variants(others))
  add_converted(edit kept, others)
  flaw = main_flaw else flaw_in(kept, fields, kind)
  if fields.runs_on { add_new(edit kept, cut_off(others, kept)) }
  if needs_order and kept.size > main_size { sort_by_place(edit kept) }

  var senders = List<Sender>()
  senders.reserve(kept.size)
  for found in take kept { senders.push(take found.sender) }

  Addresses { senders, flaw }
}

// Which field a mailbox is in, and which of that field's it is.
type Place = (Int, Int)

data Found { sender: Sender, way: Way, place: Place }

// Senders who differ only in their comments are the same, so that they're reported once.
fn identity(sender: Sender) -> (Text, Text) { (sender.name, sender.written_address) }

// `flaw` is the first in the main reading.
data Findings { main: List<Found> = [], others: List<Found> = [], flaw: Flaw? = none }

// With `shares_places`, a sender who's found again has the place where they were first found.
fn read_each(readings: [Reading], shares_places: Bool) -> Findings {
  var findings = Findings {}, first_places = Map<(Text, Text), Place>()
  for reading in readings {
    Addresses { senders, flaw } = take mailboxes.read(reading.text)
    if reading.way == :joined { findings.flaw = findings.flaw else flaw }

    edit list = if reading.way == :joined { findings.main } else { findings.others }
    list.reserve(senders.size)
    for at, sender in take senders {
      here = (reading.field_at, at)
      place = if shares_places { first_places.get_or_insert(identity(sender), here) } else { here }
      list.push(Found { sender, way: reading.way, place })
    }
  }

  findings
}

// Returns those that were found in these ways and that `is_wanted`, one way after another.
fn found_in(others: [Found], ways: [Way], is_wanted: fn(Sender) -> Bool) -> List<read Found> {
  from others

  var chosen = List<read Found>()
  for way in ways {
    for found in others {
      if found.way == way and is_wanted(found.sender) { chosen.push(found) }
    }
  }

  chosen
}

// A name in ISO-2022-JP is full of ASCII punctuation, which splits off senders that aren't there.
// So one whose address is ASCII only counts if it can be read.
fn variants(others: [Found]) -> List<read Found> {
  found_in(
    others,
    [:as_sent, :joined_apart, :as_sent_apart],
    sender => sender.origin is :whole(_) or not sender.written_address.is_ascii(),
  )
}

// A field that's cut off at a stray line may end in part of a mailbox. So a sender there whose
// address can't be read only counts if they have a name or a domain that wasn't `kept`.
fn cut_off(others: [Found], kept: [Found]) -> List<read Found> {
  from others

  names = Set.of(kept.flat_map(found => found.sender.names()))
  domains = Set.of(kept.filter_map(found => found.sender.origin.domain()?.chars))
  found_in(
    others,
    [:as_sent],
    sender => sender.names().any(name => not name.is_empty() and not names.has(name))
      or (sender.origin is :only_domain(domain) and not domains.has(domain.chars)),
  )
}

// Deals with the fields that the parser couldn't convert to UTF-8. A sender is added if they can
// only be read in the header's charset, and is marked if their name can't be read there either.
fn add_converted(edit kept: List<Found>, others: [Found]) {
  in_utf8 = found_in(others, [:in_utf8], _ => true)
  in_charset =
    found_in(others, [:in_charset, :in_charset_apart], sender => sender.origin is :whole(_))
  if in_utf8.is_empty() and in_charset.is_empty() { return }

  seen = origins(in_utf8)
  not_utf8 = origins(in_utf8.filter(found => found.sender.has_undecoded_name()))
  not_in_charset = origins(in_charset.filter(found => found.sender.has_undecoded_name()))
  added = in_charset.filter(found => {
    origin = found.sender.origin
    not seen.has(origin) or (not_utf8.has(origin) and not not_in_charset.has(origin))
  })

  add_new(edit kept, added)
  invalid = not_utf8.difference(origins(added))
  for edit found in kept {
    found.sender.has_invalid_bytes = invalid.has(found.sender.origin)
  }
}

fn origins(chosen: [read Found]) -> Set<Origin> { Set.of(chosen.map(found => found.sender.origin)) }

// Adds each of `chosen` at the end, or just their whole names if the same sender is there already.
fn add_new(edit kept: List<Found>, chosen: [read Found]) {
  if chosen.is_empty() { return }

  var seen = Set<Sender>()
  for found in kept { seen.add(found.sender) }
  unseen = chosen.filter(found => seen.add(found.sender))
  if unseen.is_empty() { return }

  var positions = Map<(Text, Text), Int>()
  for at, found in kept { positions[identity(found.sender)] = at }
  for other in unseen {
    at = positions.get_or_insert(identity(other.sender), kept.size)
    if edit kept.get(at) is some(same) {
      same.sender.whole_names.extend(other.sender.whole_names)
    } else {
      kept.push(other)
    }
  }
}

fn sort_by_place(edit kept: List<Found>) {
  claim is_permutation(kept, old kept)

  kept.sort_by(found => found.place)
}

// Returns the first flaw that the fields have apart from their syntax.
fn flaw_in(kept: [Found], fields: Fields, kind: FieldKind) -> Flaw? {
  may_be_empty = kind == :reply_to and fields.joined.all(text => text.is_empty())
  if kept.is_empty() and not may_be_empty { return :no_sender }
  if kept.any(found => found.sender.origin is not :whole(_)) { return :bad_address }
  if fields.has_hidden { return :hidden_field }
  if fields.runs_on { :stray_line } else { none }
}
