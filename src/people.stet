// How people and companies are named, and when two spellings mean the same one.
import codec
import sha256
import smtp
import unicode

pub type Name = Text
  where not unicode.trim(it).is_empty() and it.char_count() <= 200, "must be 1 to 200 characters"

pub type Email = Text where is_email(it), "must be an email address"

// A final dot is rejected, since it would be a second spelling of the same domain.
fn is_email(text: Str) -> Bool {
  text.size <= 254 and not text.ends_with(".") and smtp.Address.parse(text) is not none
}

// One person on one board, whoever lists them and whether or not they're a member. It's a hash so
// that keys, paths and logs hold no address. It can still confirm a guess at one, so it's only sent
// to the members who gave that address.
pub type PersonId = distinct Text

pub fn person_id(board: Str, email: Email) -> PersonId {
  PersonId(codec.hex(sha256.sha256("{board} {email.lower_ascii()}")[..16]))
}

// Who a contact is, as one member wrote it.
pub data Card { name: Name, email: Email, company: Name? }

// How well a member knows a contact.
pub type Warmth = close | warm | cool

// A target lists its departments in this order.
pub type Department =
  | executive
  | engineering
  | product
  | sales
  | marketing
  | finance
  | operations
  | hr
  | legal
  | other
  | unknown

pub type CompanyKey = distinct Text

pub fn company_key(name: Name) -> CompanyKey { with_one_i(CompanyKey(unicode.name_key(name))) }

const dot_above = '\u{307}'

// Turkish pairs i with İ and ı with I, so those four are one letter. `unicode.name_key` has already
// turned I into i, and İ into an i and a dot. Earlier releases saved its keys as they were.
pub fn with_one_i(key: CompanyKey) -> CompanyKey {
  if Text(key).is_ascii() { return key }

  var text = "", is_on_i = false
  for char in unicode.nfd(Text(key).replace("ı", "i")).chars {
    if is_on_i and char == dot_above { continue }
    is_on_i = char == 'i' or (is_on_i and sorts_before_dot(char))
    text.push_char(char)
  }

  CompanyKey(unicode.nfc(text))
}

// Unicode puts some accents, such as those below a letter, between it and its dot.
fn sorts_before_dot(char: Char) -> Bool { unicode.nfd("{dot_above}{char}") == "{char}{dot_above}" }

// Where one entry says that someone works.
pub data Position { company: CompanyKey, department: Department }
