// Finds who a sender comes close to. That may be chance, so it's kept apart from the verdict.
import ./address { Origin }
import ./directory { Contact, Directory }
import ./near_names { NameIndex }

// What a sender is near, in the order of the contacts file.
pub data Resemblances { contacts: List<Contact> = [] }

pub fn Resemblances.is_empty(self) -> Bool { @contacts.is_empty() }

// The indexes give positions in the list, so that a check doesn't go through the whole office.
pub type NearIndex { pub readonly contacts: List<Contact>, names: NameIndex }

pub fn NearIndex.new(office: Directory) -> NearIndex {
  NearIndex {
    contacts: office.contacts,
    names: NameIndex(office.contacts.map(contact => contact.name)),
  }
}

// Leaves out whatever `office` already flags the sender for.
pub fn NearIndex.check(self, names: [Text], origin: Origin, office: Directory) -> Resemblances {
  if office.is_contact(origin) { return Resemblances {} }

  impersonated = Set.of(office.check(names, origin).impersonated)
  by_name = Set.of(names.flat_map(name => @names.find(name)))
  Resemblances {
    contacts: by_name.keys()
      .sorted()
      .map(at => @contacts[at])
      .filter(contact => not impersonated.has(contact)),
  }
}
