test "an address is one person however it's capitalized, but only on one board" {
  expect person_id("b", "Pat@Acme.test") == person_id("b", "pat@acme.test")
  expect person_id("b", "pat@acme.test") != person_id("b", "sam@acme.test")
  expect person_id("b", "pat@acme.test") != person_id("c", "pat@acme.test")
}

test "other spellings of an address are rejected" {
  expect not is_email(each("", "pat", " pat@acme.test", "pat@acme.test.", "Pat <pat@acme.test>"))
}

expect company_key(" Émile & Co ") == company_key("émile & co")

test "a company is the same in capitals and in lower case, whatever its letters" {
  for code in 0..0x20000 {
    letter = Char.of(u32(code)) else continue
    key = company_key("x{letter}")
    for text in [unicode.upper("x{letter}"), unicode.lower("x{letter}")] {
      expect company_key(Name(text)) == key
    }
  }
}

// Each row has the ways to write one letter, or one accent. The last i is İ in lower case.
const letters: List<List<Text>> = [
  ["i", "I", "ı", "İ", "I\u{307}", "i\u{307}"],
  ["z", "Z"],
  ["ż", "Ż", "z\u{307}"],
  ["ş", "Ş", "s\u{327}"],
  ["s", "S"],
]

const accents: List<Text> = ["", "\u{301}", "\u{302}", "\u{323}", "\u{328}"]

type Choice = Int where 0 <= it <= 4
type Way = Int where 0 <= it <= 5

// A letter and its accent, and two ways to write that letter.
data Sign { letter: Choice, accent: Choice, ways: (Way, Way) }

fn spelled(signs: [Sign], way: fn(Sign) -> Way) -> Name {
  parts = signs.first_items(50).map(sign => {
    ways = letters[sign.letter]
    ways[way(sign) % ways.size] + accents[sign.accent]
  })

  Name("x{parts.join("")}")
}

test "names are one company just when they have the same letters and accents" (
  signs: List<Sign>,
  one: Sign,
  other: Sign,
) {
  name = spelled([one] + signs, sign => sign.ways.0)
  expect company_key(name) == company_key(unicode.nfc(spelled([one] + signs, sign => sign.ways.1)))

  is_same = one.letter == other.letter and one.accent == other.accent
  expect (company_key(name) == company_key(spelled([other] + signs, sign => sign.ways.1)))
    == is_same
}
