// Reads the contacts file. Any mistake in it is refused, since it could let a forgery through.
import json { Json }
import unicode
import ./address { Address, Domain }
import ./directory { Contact, Directory, folded_name }

data ContactsFile is Json { contacts: List<Entry>, trusted_domains: List<Text> }
data Entry is Json { name: Text, addresses: List<Text>, verified_alternates: List<Text> = [] }

pub data InvalidContacts { message: Text }

pub fn parse(source: [u8]) -> Directory {
  file = json.decode_strict<ContactsFile>(source) catch e {
    fail InvalidContacts { message: "{e}" }
  }

  var contacts = List<Contact>()
  for index, entry in file.contacts {
    owner = "contact {index + 1}"
    refuse_format_chars(entry.name, "{owner}'s name")

    // A blank name would match every sender who gives none.
    if folded_name(entry.name).is_empty() {
      fail InvalidContacts { message: "{owner} has a blank name" }
    }

    contacts.push(Contact {
      name: entry.name,
      addresses: parse_addresses(entry.addresses, "{owner}'s address"),
      verified_alternates: parse_addresses(entry.verified_alternates, "{owner}'s alternate"),
    })
  }

  var domains = Set<Domain>()
  for index, written in file.trusted_domains {
    domains.add(parse_domain(written, "trusted domain {index + 1}"))
  }

  Directory(contacts, domains.keys())
}

fn parse_addresses(listed: [Text], label: Str) -> List<Address> {
  List.filled_by(listed.size, index => parse_address(listed[index], "{label} {index + 1}"))
}

fn parse_address(written: Str, place: Str) -> Address {
  refuse_format_chars(written, place)
  address = Address.parse(written) else fail InvalidContacts {
    message: "\"{written}\" isn't an address, such as ann@acme.example",
  }

  refuse_format_chars(address.domain.text(), place)  // Punycode can hold one too.
  address
}

fn parse_domain(written: Str, place: Str) -> Domain {
  refuse_format_chars(written, place)
  domain = Domain.parse(written)
    else fail InvalidContacts { message: "\"{written}\" isn't a domain, such as acme.example" }
  refuse_format_chars(domain.text(), place)  // Punycode can hold one too.
  domain
}

// Persian and Indic scripts need these to spell some words.
const joiners = ['\u{200c}', '\u{200d}']

// A format character is easily pasted in unseen, and then its text matches nothing in the mail.
fn refuse_format_chars(text: Str, place: Str) {
  for c in text.chars {
    if unicode.category(c) == :format and not joiners.has(c) {
      fail InvalidContacts {
        message: "{place} has the format character U+{Int(c).hex(4).upper_ascii()}",
      }
    }
  }
}
