// Finds who a sender comes close to. That may be chance, so it's kept apart from the verdict.
import ./address { Address, Domain, Origin }
import ./directory { Contact, Directory }
import ./near_addresses { AddressIndex, Shown, all_addresses, is_near_address }
import ./near_domains { DomainIndex, is_near_domain, is_within }
import ./near_names { NameIndex, has_words, words }
import ./positions

// Which of a contact's details a sender is near.
pub type Detail = name | address(Address)
pub data NearContact { contact: Contact, detail: Detail }

// What a sender is near, in the order of the contacts file.
pub data Resemblances { contacts: List<NearContact> = [], domains: List<Domain> = [] }

pub fn Resemblances.is_empty(self) -> Bool {
  // The claims about the report rest on this, so one resemblance of either kind has to be enough.
  claim result == (@contacts.size + @domains.size == 0)

  @contacts.is_empty() and @domains.is_empty()
}

// The indexes save a check from going through the whole office.
pub type NearIndex {
  pub readonly contacts: List<Contact>,
  pub readonly trusted_domains: List<Domain>,
  names: NameIndex,
  addresses: AddressIndex,
  domains: DomainIndex,
}
  claim @names.words_at.size == @contacts.size
    and every at, contact in @contacts { @names.words_at[at] == words(contact.name) }
  claim @addresses.contacts == @contacts and @domains.domains == @trusted_domains

pub fn NearIndex.new(office: Directory) -> NearIndex {
  claim result.contacts == office.contacts and result.trusted_domains == office.trusted_domains

  NearIndex {
    contacts: office.contacts,
    trusted_domains: office.trusted_domains,
    names: NameIndex(office.contacts.map(contact => contact.name)),
    addresses: AddressIndex(office.contacts),
    domains: DomainIndex(office.trusted_domains),
  }
}

// Leaves out whatever `office` already flags the sender for.
pub fn NearIndex.check(self, names: [Text], origin: Origin, office: Directory) -> Resemblances {
  spec flagged = office.check(names, origin)

  // A contact is never a near miss.
  claim if office.is_contact(origin) { result.is_empty() }

  // Nothing is shown without cause, or as well as a reason.
  claim every near in result.contacts {
    @contacts.has(near.contact)
      and not flagged.impersonated.has(near.contact)
      and match near.detail {
        :name => any name in names { has_words(words(name), words(near.contact.name)) }
        :address(address) =>
          all_addresses(near.contact).has(address) and is_near_address(names, origin, address)
      }
  }

  claim every trusted in result.domains {
    @trusted_domains.has(trusted)
      and not flagged.imitated.has(trusted)
      and origin.domain() is some(domain)
      and is_near_domain(domain, trusted)
      and not any other in @trusted_domains { is_within(domain.chars, other.chars) }
  }

  // No stranger who comes close gets through.
  claim every contact in @contacts {
    if not office.is_contact(origin)
        and ((any name in names { has_words(words(name), words(contact.name)) })
          or any address in all_addresses(contact) { is_near_address(names, origin, address) }) {
      flagged.impersonated.has(contact) or any near in result.contacts { near.contact == contact }
    }
  }

  claim every trusted in @trusted_domains {
    if not office.is_contact(origin)
        and origin.domain() is some(domain)
        and is_near_domain(domain, trusted) {
      flagged.imitated.has(trusted)
        or result.domains.has(trusted)
        or any other in @trusted_domains { is_within(domain.chars, other.chars) }
    }
  }

  if office.is_contact(origin) { return Resemblances {} }

  verdict = office.check(names, origin)
  (impersonated, imitated) = (Set.of(verdict.impersonated), Set.of(verdict.imitated))
  domains = if origin.domain() is some(domain) { @domains.find(domain) } else { [] }
  Resemblances {
    contacts: @contacts_near(names, origin).filter(near => not impersonated.has(near.contact)),
    domains: domains.filter(trusted => not imitated.has(trusted)),
  }
}

fn NearIndex.contacts_near(self, names: [Text], origin: Origin) -> List<NearContact> {
  claim every near in result {
    @contacts.has(near.contact) and match near.detail {
      :name => any name in names { has_words(words(name), words(near.contact.name)) }
      :address(address) =>
        all_addresses(near.contact).has(address) and is_near_address(names, origin, address)
    }
  }

  claim every contact in @contacts {
    every name in names {
      if has_words(words(name), words(contact.name)) {
        any near in result { near.contact == contact }
      }
    }
  }

  claim every contact in @contacts {
    every address in all_addresses(contact) {
      if is_near_address(names, origin, address) {
        any near in result { near.contact == contact }
      }
    }
  }

  by_name = @near_by_name(names)
  shown = @addresses.shown_by(names, origin)
  found = positions.in_order(by_name.keys() + @addresses.owners(shown))
  prove every at in by_name { found.has(at) }
  detailed = @detailed(found, by_name, shown)
  prove every at, contact in @contacts {
    if by_name.has(at) {
      any near in detailed { near.contact == contact }
    }
  }

  prove every at, contact in @contacts {
    if all_addresses(contact) returns addresses {
      every address in addresses {
        if shown.has(address) { found.has(at) }
      }
    }
  }

  detailed
}

// A contact gets one line, which is about the name if that's near.
fn NearIndex.detailed(self, found: [Int], by_name: Set<Int>, shown: Shown) -> List<NearContact> {
  proved require every at in found { 0 <= at < @contacts.size }
  claim every near in result {
    any at in found {
      near.contact == @contacts[at] and match near.detail {
        :name => by_name.has(at)
        :address(address) => all_addresses(near.contact).has(address) and shown.has(address)
      }
    }
  }

  claim every at in found {
    if by_name.has(at) or any address in all_addresses(@contacts[at]) { shown.has(address) } {
      any near in result { near.contact == @contacts[at] }
    }
  }

  var near = List<NearContact>()
  for at in found {
    contact = @contacts[at]
    if by_name.has(at) {
      near.push(NearContact { contact, detail: :name })
    } else if shown.first_of(contact) is some(address) {
      near.push(NearContact { contact, detail: :address(address) })
    }
  }

  near
}

fn NearIndex.near_by_name(self, names: [Text]) -> Set<Int> {
  claim every at in result {
    0 <= at < @contacts.size
      and any name in names { has_words(words(name), words(@contacts[at].name)) }
  }

  claim every at, contact in @contacts {
    every name in names {
      if has_words(words(name), words(contact.name)) { result.has(at) }
    }
  }

  var found = Set<Int>()
  for done, name in names {
    invariant every at, listed in @names.words_at {
      every earlier in names[..done] {
        if has_words(words(earlier), listed) { found.has(at) }
      }
    }

    found.extend(@names.find(name))
  }

  found
}
