// Mail programs read an odd field in different ways, and a forger can aim at any of them. So this
// reads each field in every way that could give another sender, and merges what it finds.
import ./address { Origin }
import ./encoded_words { with_quoted_words_apart }
import ./header { FieldKind, Fields, Header }
import ./mailboxes
import ./senders { Addresses, Flaw, Sender }

// The texts that a field is read from.
type Version =
  | joined      // as the parser gives it, which is the main reading
  | as_sent     // without its stray lines, and not converted
  | in_charset  // converted from the header's charset, even though some bytes aren't valid in it
  | in_utf8     // only to tell which names are valid UTF-8, so it adds no sender

// Some mail programs keep the space between encoded words that are quoted. If that changes `text`,
// it's read as `apart` too.
data Reading { version: Version, field_at: Int, text: List<u8>, apart: List<u8>? }

fn Reading.new(version: Version, field_at: Int, take text: List<u8>) -> Reading {
  apart = if version == :in_utf8 { none } else { with_quoted_words_apart(text) }
  Reading { version, field_at, text, apart }
}

// Returns every reading that the fields have. A sound field has only the main one.
fn all_readings(fields: Fields, header: Header) -> List<Reading> {
  var readings = List<Reading>(), not_utf8 = List<(Int, [u8])>()
  for at, text in fields.joined {
    readings.push(Reading(:joined, at, text))
    if text.utf8() is none { not_utf8.push((at, text)) }
  }

  for at, text in fields.as_sent {
    if fields.joined.get(at) != text { readings.push(Reading(:as_sent, at, text)) }
  }

  if not_utf8.is_empty() { return readings }

  charset = header.charset()
  for (at, text) in not_utf8 {
    if charset is some(known) { readings.push(Reading(:in_charset, at, known.convert(text))) }
    readings.push(Reading(:in_utf8, at, text.utf8_lossy().into_bytes()))
  }

  readings
}

// Returns every sender of the main reading, and those of the others who might be shown instead. A
// huge field's senders take gigabytes, so each version is only read when it's needed.
pub fn merge(header: Header, kind: FieldKind) -> Addresses {
  fields = header.fields(kind)
  readings = all_readings(fields, header)

  // What another reading adds comes last in From, but stays in the header's order in Reply-To.
  needs_order = kind == :reply_to
    and readings.any(reading => reading.version != :joined or reading.apart is not none)
  var places = Places { are_shared: needs_order }
  Findings { found: main, apart, flaw: syntax_flaw } = take find(readings, :joined, edit places)
  var kept = main
  main_size = kept.size

  as_sent = find(readings, :as_sent, edit places)
  add_new(edit kept, chosen([as_sent.found, apart, as_sent.apart], sender => is_credible(sender)))
  if readings.any(reading => reading.version == :in_utf8) {
    add_converted(edit kept, readings, edit places)
  }

  flaw = syntax_flaw else flaw_in(kept, fields, kind)
  if fields.runs_on { add_new(edit kept, cut_off(as_sent.found, kept)) }
  if needs_order and kept.size > main_size { sort_by_place(edit kept) }

  var senders = List<Sender>()
  senders.reserve(kept.size)
  for found in take kept { senders.push(take found.sender) }

  Addresses { senders, flaw }
}

// Which field a mailbox is in, and which of that field's it is.
type Place = (Int, Int)

data Found { sender: Sender, place: Place }

// Senders who differ only in their comments are the same, so that they're reported once.
fn identity(sender: Sender) -> (Text, Text) { (sender.name, sender.written_address) }

// If places `are_shared`, a sender who's found again has the one where they were first found.
data Places { are_shared: Bool, first: Map<(Text, Text), Place> = Map() }

fn Places.locate(edit self, take sender: Sender, here: Place) -> Found {
  place = if @are_shared { @first.get_or_insert(identity(sender), here) } else { here }
  Found { sender, place }
}

// `apart` has the senders that are read differently with their words apart.
data Findings { found: List<Found> = [], apart: List<Found> = [], flaw: Flaw? = none }

fn find(readings: [Reading], version: Version, edit places: Places) -> Findings {
  var findings = Findings {}
  for reading in readings {
    if reading.version != version { continue }

    Addresses { senders, flaw } = take mailboxes.read(reading.text)
    findings.flaw = findings.flaw else flaw
    start = findings.found.size
    findings.found.reserve(senders.size)
    for at, sender in take senders {
      findings.found.push(places.locate(sender, (reading.field_at, at)))
    }

    text = reading.apart else continue
    for at, sender in take mailboxes.read(text).senders {
      if findings.found.get(start + at) is some(twin) and twin.sender == sender { continue }
      findings.apart.push(places.locate(sender, (reading.field_at, at)))
    }
  }

  findings
}

fn chosen(lists: [[Found]], is_wanted: fn(Sender) -> Bool) -> List<read Found> {
  var wanted = List<read Found>()
  for list in lists {
    for found in list {
      if is_wanted(found.sender) { wanted.push(found) }
    }
  }

  wanted
}

// A name in ISO-2022-JP is full of ASCII punctuation, which splits off senders that aren't there.
fn is_credible(sender: Sender) -> Bool {
  sender.origin is :whole(_) or not sender.written_address.is_ascii()
}

// A field that's cut off at a stray line may end in part of a mailbox. So a sender there whose
// address can't be read only counts if they have a name or a domain that wasn't `kept`.
fn cut_off(as_sent: [Found], kept: [Found]) -> List<read Found> {
  from as_sent

  names = Set.of(kept.flat_map(found => found.sender.names()))
  domains = Set.of(kept.filter_map(found => found.sender.origin.domain()?.chars))
  chosen(
    [as_sent],
    sender => sender.names().any(name => not name.is_empty() and not names.has(name))
      or (sender.origin is :only_domain(domain) and not domains.has(domain.chars)),
  )
}

// Deals with the fields that the parser couldn't convert to UTF-8. A sender is added if they can
// only be read in the header's charset, and is marked if their name can't be read there either.
fn add_converted(edit kept: List<Found>, readings: [Reading], edit places: Places) {
  (seen, not_utf8) = origins_in_utf8(readings)
  converted = find(readings, :in_charset, edit places)
  in_charset = chosen([converted.found, converted.apart], sender => sender.origin is :whole(_))
  not_in_charset = origins(in_charset.filter(found => found.sender.has_undecoded_name()))
  added = in_charset.filter(found => {
    origin = found.sender.origin
    not seen.has(origin) or (not_utf8.has(origin) and not not_in_charset.has(origin))
  })

  add_new(edit kept, added)
  invalid = not_utf8.difference(origins(added))
  for edit found in kept {
    found.sender.has_invalid_bytes = invalid.has(found.sender.origin)
  }
}

// Returns the origins of all senders in UTF-8, and those of the ones whose names aren't valid in
// it.
fn origins_in_utf8(readings: [Reading]) -> (Set<Origin>, Set<Origin>) {
  var all = Set<Origin>(), undecoded = Set<Origin>()
  for reading in readings {
    if reading.version != :in_utf8 { continue }
    for sender in mailboxes.read(reading.text).senders {
      all.add(sender.origin)
      if sender.has_undecoded_name() { undecoded.add(sender.origin) }
    }
  }

  (all, undecoded)
}

fn origins(list: [read Found]) -> Set<Origin> { Set.of(list.map(found => found.sender.origin)) }

// Adds each of `others` at the end, or just their whole names if the same sender is there already.
fn add_new(edit kept: List<Found>, others: [read Found]) {
  if others.is_empty() { return }

  var seen = Set<Sender>()
  for found in kept { seen.add(found.sender) }
  unseen = others.filter(found => seen.add(found.sender))
  if unseen.is_empty() { return }

  var positions = Map<(Text, Text), Int>()
  for at, found in kept { positions[identity(found.sender)] = at }
  for other in unseen {
    at = positions.get_or_insert(identity(other.sender), kept.size)
    if edit kept.get(at) is some(same) {
      same.sender.whole_names.extend(other.sender.whole_names)
    } else {
      kept.push(other)
    }
  }
}

fn sort_by_place(edit kept: List<Found>) {
  claim is_permutation(kept, old kept)

  kept.sort_by(found => found.place)
}

// Returns the first flaw that the fields have apart from their syntax.
fn flaw_in(kept: [Found], fields: Fields, kind: FieldKind) -> Flaw? {
  may_be_empty = kind == :reply_to and fields.joined.all(text => text.is_empty())
  if kept.is_empty() and not may_be_empty { return :no_sender }
  if kept.any(found => found.sender.origin is not :whole(_)) { return :bad_address }
  if fields.has_hidden { return :hidden_field }
  if fields.runs_on { :stray_line } else { none }
}
