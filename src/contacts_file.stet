// Reads the contacts file. Any mistake in it is refused, since it could let a forgery through.
import json { Json }
import ./address { Address, Domain }
import ./directory { Contact, Directory, folded_name }

data ContactsFile is Json { contacts: List<Entry>, trusted_domains: List<Text> }
data Entry is Json { name: Text, addresses: List<Text>, verified_alternates: List<Text> = [] }

pub data InvalidContacts { message: Text }

pub fn parse(source: [u8]) -> Directory {
  file = json.decode_strict<ContactsFile>(source) catch e {
    fail InvalidContacts { message: "{e}" }
  }

  var contacts = List<Contact>()
  for index, entry in file.contacts {
    // A blank name would match every sender who gives none.
    if folded_name(entry.name).is_empty() {
      fail InvalidContacts { message: "contact {index + 1} has a blank name" }
    }

    contacts.push(Contact {
      name: entry.name,
      addresses: entry.addresses.map(written => parse_address(written)),
      verified_alternates: entry.verified_alternates.map(written => parse_address(written)),
    })
  }

  distinct_domains = Set.of(file.trusted_domains.map(written => parse_domain(written)))
  Directory(contacts, distinct_domains.keys())
}

fn parse_address(written: Str) -> Address {
  Address.parse(written) else fail InvalidContacts {
    message: "\"{written}\" isn't an address, such as ann@acme.example",
  }
}

fn parse_domain(written: Str) -> Domain {
  Domain.parse(written)
    else fail InvalidContacts { message: "\"{written}\" isn't a domain, such as acme.example" }
}
