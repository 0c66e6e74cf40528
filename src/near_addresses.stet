// Finds the contacts with an address that a sender's address looks like, or that their name holds.
import unicode
import ./address { Address, Origin }
import ./directory { Contact }
import ./positions
import ./skeleton { text_skeleton }

// A sender is near an address if their own has its skeleton, or if one of their names holds that.
pub spec fn is_near_address(names: [Text], origin: Origin, address: Address) -> Bool {
  opaque
  (origin is :whole(sender) and address_skeleton(sender) == address_skeleton(address))
    or any name in names { holds(text_skeleton(name), address_skeleton(address)) }
}

spec fn holds(name: [Char], address: [Char]) -> Bool {
  any start in 0..name.size { holds_at(name, address, start) }
}

spec fn holds_at(name: [Char], address: [Char], start: Int) -> Bool {
  end = start + address.size
  0 <= start
    and end <= name.size
    and name[start..end] == address
    and (start == 0 or not unicode.is_letter(name[start - 1]))
    and (end == name.size or not unicode.is_letter(name[end]))
}

pub type AddressIndex {
  pub readonly contacts: List<Contact>,
  positions_by_skeleton: Map<List<Char>, List<Int>>,
  sizes: List<Size>,
}
  claim every key, group in @positions_by_skeleton {
    @sizes.has(key.size) and every at in group { 0 <= at < @contacts.size }
  }
  claim every at, contact in @contacts {
    every address in all_addresses(contact) {
      address_skeleton(address) returns _
        and @positions_by_skeleton.get(address_skeleton(address)) is some(group)
        and group.has(at)
    }
  }

pub fn AddressIndex.new(contacts: [Contact]) -> AddressIndex {
  claim result.contacts == contacts

  positions_by_skeleton = positions.by_key(
    contacts.map(contact => all_addresses(contact).map(address => address_skeleton(address)))
  )
  sizes = Set<Size>.of(positions_by_skeleton.keys().map(key => key.size)).keys()
  AddressIndex { contacts, positions_by_skeleton, sizes }
}

pub fn all_addresses(contact: Contact) -> List<Address> {
  claim every address: Address {
    result.has(address)
      == (contact.addresses.has(address) or contact.verified_alternates.has(address))
  }

  contact.addresses + contact.verified_alternates
}

fn address_skeleton(address: Address) -> List<Char> { text_skeleton(address.text()) }

// The skeletons of the contacts' addresses that one sender is near.
pub type Shown { skeletons: Set<List<Char>> }

pub fn Shown.has(self, address: Address) -> Bool { @skeletons.has(address_skeleton(address)) }

pub fn AddressIndex.shown_by(self, names: [Text], origin: Origin) -> Shown {
  claim every contact in @contacts {
    every address in all_addresses(contact) {
      result.has(address) == is_near_address(names, origin, address)
    }
  }

  var skeletons = Set<List<Char>>()
  if origin is :whole(sender) { skeletons.add(address_skeleton(sender)) }
  for done, name in names {
    invariant every key, _ in @positions_by_skeleton {
      skeletons.has(key)
        == ((origin is :whole(sender) and address_skeleton(sender) == key)
          or any at in 0..done { holds(text_skeleton(names[at]), key) })
    }

    skeletons.add_all(@held_in(text_skeleton(name)))
  }

  Shown { skeletons }
}

// Only the sizes that some address has are tried, so the time is linear in the name's size.
fn AddressIndex.held_in(self, name: [Char]) -> Set<List<Char>> {
  claim every key in result { holds(name, key) }
  claim every key, _ in @positions_by_skeleton {
    if holds(name, key) { result.has(key) }
  }

  var held = Set<List<Char>>()
  for start in 0..name.size {
    invariant every key, _ in @positions_by_skeleton {
      every earlier in 0..start {
        if holds_at(name, key, earlier) { held.has(key) }
      }
    }

    if has_letter_at(name, start - 1) { continue }
    spec before = held
    for tried, size in @sizes {
      invariant every key in before { held.has(key) }
      invariant every key, _ in @positions_by_skeleton {
        if holds_at(name, key, start) and @sizes[..tried].has(key.size) { held.has(key) }
      }

      part = name.slice(start, start + size) else continue
      if not has_letter_at(name, start + size) and @positions_by_skeleton.has(part) {
        held.add(part)
      }
    }
  }

  held
}

fn has_letter_at(name: [Char], at: Int) -> Bool { name.get(at) is some(c) and unicode.is_letter(c) }

// Returns the positions of the contacts who have one of the addresses.
pub fn AddressIndex.owners(self, shown: Shown) -> List<Int> {
  claim every at in result { 0 <= at < @contacts.size }
  claim every at, contact in @contacts {
    every address in all_addresses(contact) {
      if shown.has(address) { result.has(at) }
    }
  }

  shown.skeletons.keys().flat_map(key => @positions_by_skeleton.get(key) else [])
}

// Alternates come last.
pub fn Shown.first_of(self, contact: Contact) -> Address? {
  claim if result is some(address) { all_addresses(contact).has(address) and @has(address) }
  claim every address in all_addresses(contact) {
    if @has(address) { result is not none }
  }

  all_addresses(contact).first_where(address => @has(address))
}
