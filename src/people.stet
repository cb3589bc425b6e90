// How people and companies are named, and when two spellings mean the same one.
import codec
import sha256
import smtp
import unicode

pub type Name = Text
  where not unicode.trim(it).is_empty() and it.char_count() <= 200, "must be 1 to 200 characters"

pub type Email = Text where is_email(it), "must be an email address"

// A final dot is refused, since it would be a second spelling of the same domain.
fn is_email(text: Str) -> Bool {
  text.size <= 254 and not text.ends_with(".") and smtp.Address.parse(text) is not none
}

// One person on one board, whoever lists them and whether or not they're a member. It's a hash so
// that keys, paths and logs hold no address. It can still confirm a guess at one, so it's only sent
// to the members who gave that address.
pub type PersonId = distinct Text

pub fn person_id(board: Str, email: Email) -> PersonId {
  PersonId(codec.hex(sha256.sha256("{board} {email.lower_ascii()}")[..16]))
}

// Who a contact is, as one member wrote it.
pub data Card { name: Name, email: Email, company: Name? }

// How well a member knows a contact.
pub type Warmth = close | warm | cool

// A target lists its departments in this order.
pub type Department =
  | executive
  | engineering
  | product
  | sales
  | marketing
  | finance
  | operations
  | hr
  | legal
  | other
  | unknown

pub type CompanyKey = distinct Text

pub fn company_key(name: Name) -> CompanyKey { CompanyKey(unicode.name_key(name)) }

// Where one entry says that someone works.
pub data Position { company: CompanyKey, department: Department }
