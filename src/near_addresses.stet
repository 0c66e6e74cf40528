// Finds the contacts with an address that a sender's address looks like, or that their name holds.
import unicode
import ./address { Address, Origin }
import ./directory { Contact }
import ./positions
import ./skeleton { text_skeleton }

pub type AddressIndex { positions_by_skeleton: Map<List<Char>, List<Int>>, sizes: List<Size> }

pub fn AddressIndex.new(contacts: [Contact]) -> AddressIndex {
  positions_by_skeleton = positions.by_key(
    contacts.map(contact => all_addresses(contact).map(address => address_skeleton(address)))
  )
  sizes = Set<Size>.of(positions_by_skeleton.keys().map(key => key.size)).keys()
  AddressIndex { positions_by_skeleton, sizes }
}

fn all_addresses(contact: Contact) -> List<Address> {
  contact.addresses + contact.verified_alternates
}

fn address_skeleton(address: Address) -> List<Char> { text_skeleton(address.text()) }

// The skeletons of the contacts' addresses that one sender is near.
pub type Shown { skeletons: Set<List<Char>> }

pub fn AddressIndex.shown_by(self, names: [Text], origin: Origin) -> Shown {
  var skeletons = Set<List<Char>>()
  if origin is :whole(sender) { skeletons.add(address_skeleton(sender)) }
  for name in names { skeletons.add_all(@held_in(text_skeleton(name))) }

  Shown { skeletons }
}

// Only the sizes that some address has are tried, so the time is linear in the name's size.
fn AddressIndex.held_in(self, name: [Char]) -> Set<List<Char>> {
  var held = Set<List<Char>>()
  if not name.has('@') { return held }

  for start in 0..name.size {
    if has_letter_at(name, start - 1) { continue }
    for size in @sizes {
      part = name.slice(start, start + size) else continue
      if not has_letter_at(name, start + size) and @positions_by_skeleton.has(part) {
        held.add(part)
      }
    }
  }

  held
}

fn has_letter_at(name: [Char], at: Int) -> Bool { name.get(at) is some(c) and unicode.is_letter(c) }

// Returns the positions of the contacts who have one of the addresses.
pub fn AddressIndex.owners(self, shown: Shown) -> List<Int> {
  shown.skeletons.keys().flat_map(key => @positions_by_skeleton.get(key) else [])
}

// Alternates come last.
pub fn Shown.first_of(self, contact: Contact) -> Address? {
  all_addresses(contact).first_where(address => @skeletons.has(address_skeleton(address)))
}
