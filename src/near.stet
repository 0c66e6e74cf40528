// Finds who a sender comes close to. That may be chance, so it's kept apart from the verdict.
import ./address { Address, Domain, Origin }
import ./directory { Contact, Directory }
import ./near_addresses { AddressIndex }
import ./near_domains { DomainIndex }
import ./near_names { NameIndex }

// Which of a contact's details a sender is near.
pub type Detail = name | address(Address)
pub data NearContact { contact: Contact, detail: Detail }

// What a sender is near, in the order of the contacts file.
pub data Resemblances { contacts: List<NearContact> = [], domains: List<Domain> = [] }

pub fn Resemblances.is_empty(self) -> Bool { @contacts.is_empty() and @domains.is_empty() }

// The indexes save a check from going through the whole office.
pub type NearIndex {
  pub readonly contacts: List<Contact>,
  names: NameIndex,
  addresses: AddressIndex,
  domains: DomainIndex,
}

pub fn NearIndex.new(office: Directory) -> NearIndex {
  NearIndex {
    contacts: office.contacts,
    names: NameIndex(office.contacts.map(contact => contact.name)),
    addresses: AddressIndex(office.contacts),
    domains: DomainIndex(office.trusted_domains),
  }
}

// Leaves out whatever `office` already flags the sender for.
pub fn NearIndex.check(self, names: [Text], origin: Origin, office: Directory) -> Resemblances {
  if office.is_contact(origin) { return Resemblances {} }

  verdict = office.check(names, origin)
  (impersonated, imitated) = (Set.of(verdict.impersonated), Set.of(verdict.imitated))
  domains = if origin.domain() is some(domain) { @domains.find(domain) } else { [] }
  Resemblances {
    contacts: @contacts_near(names, origin).filter(near => not impersonated.has(near.contact)),
    domains: domains.filter(trusted => not imitated.has(trusted)),
  }
}

fn NearIndex.contacts_near(self, names: [Text], origin: Origin) -> List<NearContact> {
  by_name = Set.of(names.flat_map(name => @names.find(name)))
  shown = @addresses.shown_by(names, origin)
  Set.of(@addresses.owners(shown)).union(by_name).keys().sorted().filter_map(at => {
    contact = @contacts[at]
    detail: Detail = if by_name.has(at) { :name } else { :address(try shown.first_of(contact)) }
    NearContact { contact, detail }
  })
}
