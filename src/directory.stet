// The office's contacts and trusted domains, and the rules that judge a sender against them.
import unicode
import ./address { Address, Domain, Origin }
import ./senders { Sender }
import ./skeleton { skeleton }

pub data Contact { name: Text, addresses: List<Address>, verified_alternates: List<Address> }

spec fn Contact.owns(self, address: Address) -> Bool {
  @addresses.has(address) or @verified_alternates.has(address)
}

// Two names are the same after case and space folding if this returns the same for both.
pub fn folded_name(name: Str) -> Text { unicode.name_key(unicode.words(name).join(" ")) }

pub type Directory {
  pub readonly contacts: List<Contact>,
  pub readonly trusted_domains: List<Domain>,
  // These are indexes of the two lists, so that a check takes no longer in a larger office.
  known_addresses: Set<Address>,
  contacts_by_name: Map<Text, List<Contact>>,
  trusted_by_skeleton: Map<List<Char>, List<Domain>>,
}
  claim every address: Address {
    @known_addresses.has(address) == any contact in @contacts { contact.owns(address) }
  }
  claim every contact in @contacts {
    @contacts_by_name.get(folded_name(contact.name)) is some(group) and group.has(contact)
  }
  claim every name, group in @contacts_by_name {
    every contact in group { @contacts.has(contact) and folded_name(contact.name) == name }
  }
  claim every trusted in @trusted_domains {
    @trusted_by_skeleton.get(skeleton(trusted.chars)) is some(group) and group.has(trusted)
  }
  claim every key, group in @trusted_by_skeleton {
    every trusted in group {
      @trusted_domains.has(trusted) and skeleton(trusted.chars) == key
    }
  }

pub fn Directory.new(contacts: [Contact], trusted_domains: [Domain]) -> Directory {
  claim result.contacts == contacts and result.trusted_domains == trusted_domains

  var known_addresses = Set<Address>()
  for contact in contacts {
    known_addresses.extend(contact.addresses)
    known_addresses.extend(contact.verified_alternates)
  }

  Directory {
    contacts,
    trusted_domains,
    known_addresses,
    contacts_by_name: contacts.group_by(contact => folded_name(contact.name)),
    trusted_by_skeleton: trusted_domains.group_by(domain => skeleton(domain.chars)),
  }
}

// The contacts whose name a sender borrows, and the trusted domains that its domain imitates.
pub data Verdict { impersonated: List<Contact> = [], imitated: List<Domain> = [] }

pub fn Verdict.is_flagged(self) -> Bool {
  // The claims about the report rest on this, so one reason of either kind has to be enough.
  claim result == (@impersonated.size + @imitated.size > 0)

  not (@impersonated.is_empty() and @imitated.is_empty())
}

pub fn Directory.is_contact(self, origin: Origin) -> Bool {
  claim result == (origin is :whole(sender) and any contact in @contacts { contact.owns(sender) })

  origin is :whole(sender) and @known_addresses.has(sender)
}

pub fn Directory.has_name(self, name: Str) -> Bool {
  claim result == any contact in @contacts { folded_name(name) == folded_name(contact.name) }

  @contacts_by_name.get(folded_name(name)) is some(group) and not group.is_empty()
}

// Whether a sender or a reply address has to be flagged.
pub spec fn Directory.must_flag(self, sender: Sender) -> Bool {
  not @is_contact(sender.origin)
    and (@has_name(sender.name)
      or (any whole in sender.whole_names { @has_name(whole) })
      or @is_imitation(sender.origin))
}

pub spec fn Directory.is_imitation(self, origin: Origin) -> Bool {
  opaque
  origin.domain() is some(domain)
    and not @trusted_domains.has(domain)
    and any trusted in @trusted_domains { skeleton(trusted.chars) == skeleton(domain.chars) }
}

// `names` are the ways in which a mail program might show the sender's name.
pub fn Directory.check(self, names: [Text], origin: Origin) -> Verdict {
  spec is_contact = origin is :whole(sender) and any contact in @contacts { contact.owns(sender) }

  // A contact is never flagged.
  claim if is_contact { not result.is_flagged() }

  // Nobody is accused without cause.
  claim every contact in result.impersonated {
    @contacts.has(contact)
      and (any name in names { folded_name(name) == folded_name(contact.name) })
      and not (origin is :whole(sender) and contact.owns(sender))
  }

  claim every trusted in result.imitated {
    @trusted_domains.has(trusted)
      and origin.domain() is some(domain)
      and skeleton(domain.chars) == skeleton(trusted.chars)
      and domain != trusted
  }

  // A supplier isn't accused because another supplier's domain happens to look like its own.
  claim if origin.domain() is some(domain) and @trusted_domains.has(domain) {
    result.imitated.is_empty()
  }

  // No stranger gets through with a contact's name, or with a lookalike of a trusted domain.
  claim every contact in @contacts {
    every name in names {
      if not is_contact and folded_name(name) == folded_name(contact.name) {
        result.impersonated.has(contact)
      }
    }
  }

  claim if not is_contact and origin.domain() is some(domain) and not @trusted_domains.has(domain) {
    every trusted in @trusted_domains {
      if skeleton(domain.chars) == skeleton(trusted.chars) { result.imitated.has(trusted) }
    }
  }

  claim result.impersonated.is_empty()
    == (is_contact or every name in names { not @has_name(name) })
  claim result.imitated.is_empty() == (is_contact or not @is_imitation(origin))

  if @is_contact(origin) { return Verdict {} }
  Verdict {
    impersonated: @contacts_named(names),
    imitated: if origin.domain() is some(domain) { @imitated_by(domain) } else { [] },
  }
}

fn Directory.contacts_named(self, names: [Text]) -> List<Contact> {
  // Most senders have one name, which needs no set.
  if names is [only] { return @contacts_by_name.get(folded_name(only)) else [] }
  Set.of(names.map(name => folded_name(name)))
    .keys()
    .flat_map(key => @contacts_by_name.get(key) else [])
}

fn Directory.imitated_by(self, domain: Domain) -> List<Domain> {
  alike = @trusted_by_skeleton.get(skeleton(domain.chars)) else return []
  if alike.has(domain) { [] } else { alike }
}

// No list of lookalikes is complete, so a domain that mixes alphabets may be one that was missed.
pub fn Directory.doubts_domain(self, origin: Origin) -> Bool {
  // With a trusted domain's skeleton, it's either trusted or is reported as an imitation.
  claim result
    == (origin.domain() is some(domain)
      and domain.mixes_alphabets()
      and not @is_contact(origin)
      and every trusted in @trusted_domains { skeleton(trusted.chars) != skeleton(domain.chars) })

  domain = origin.domain() else return false
  if not domain.mixes_alphabets() or @is_contact(origin) { return false }
  alike = @trusted_by_skeleton.get(skeleton(domain.chars)) else return true
  alike.is_empty()
}
