import ./catalog { Catalog, File }
import ./hotel { Hotel, Name }

// Whether a search for `asked` finds a hotel whose city the file gives as `listed`.
fn finds(asked: Str, listed: Name) -> Bool {
  hotels = Catalog(File { hotels: [Hotel { id: "inn", city: listed, rooms: [] }] })
  hotels.hotels_in(asked).size == 1
}

test "Turkish and Greek cities are found in any case" {
  expect finds(each("istanbul", "ISTANBUL", "İSTANBUL"), "İstanbul")
  expect finds(each("izmir", "İZMİR"), "İzmir")
  expect finds(each("DİYARBAKIR", "DIYARBAKIR"), "Diyarbakır")
  expect finds("ΑΘΗΝΑ", "Αθήνα") and finds("Ρόδος", "ΡΟΔΟΣ")
}

// Small letters, and the capitals that the language's own writers use for them.
table Alphabet | small: Str                     | capital: Str {
  english      | "abcdefghijklmnopqrstuvwxyz"   | "ABCDEFGHIJKLMNOPQRSTUVWXYZ"
  western      | "aàáâãäåcçeèéêiíîïnñoóôõöøuúü" | "AÀÁÂÃÄÅCÇEÈÉÊIÍÎÏNÑOÓÔÕÖØUÚÜ"
  eastern      | "aăącčćeėęěiįīlłoősšśșzžźż"    | "AĂĄCČĆEĖĘĚIĮĪLŁOŐSŠŚȘZŽŹŻ"
  turkish      | "acçeəgğıioösşuü"              | "ACÇEƏGĞIİOÖSŞUÜ"
  greek        | "αάβεέηήιίϊΐοόσςυύϋΰωώ"        | "ΑΑΒΕΕΗΗΙΙΪΪΟΟΣΣΥΥΫΫΩΩ"
  cyrillic     | "абвгґеёєиійїя"                | "АБВГҐЕЁЄИІЙЇЯ"
}

data Letter { at: u8, is_asked_in_capitals: Bool, is_listed_in_capitals: Bool }

test "a city is found whatever the case of each letter" (
  alphabet: Alphabet,
  letters: List<Letter>,
) {
  small = alphabet.small.char_list()
  capital = alphabet.capital.char_list()
  var asked = "", listed = ""
  for letter in letters.first_items(50) {
    at = Int(letter.at) % small.size
    asked.push_char(if letter.is_asked_in_capitals { capital[at] } else { small[at] })
    listed.push_char(if letter.is_listed_in_capitals { capital[at] } else { small[at] })
  }

  expect finds("x{asked}", "x{listed}")
}

test "a city is found after a program has changed its case" {
  for code in 0..0x20000 {
    letter = Char.of(u32(code)) else continue
    if not unicode.is_upper(letter) and not unicode.is_lower(letter) { continue }
    name: Name = "a{letter}"
    expect finds(unicode.upper(name), name) and finds(unicode.lower(name), name)
  }
}

test "a city isn't taken for one with another letter or accent" {
  for (asked, listed) in [
    ("Munster", "Münster"),
    ("Cordoba", "Córdoba"),
    ("Kas", "Kaş"),
    ("Zary", "Żary"),
    ("Вена", "Вёна"),
    ("Κέα", "Κως"),
  ] {
    expect not finds(asked, listed)
  }
}

// Unicode's White_Space, written out so that the tests don't share the code's idea of it.
const spaces = "\t\n\u{b}\u{c}\r \u{85}\u{a0}\u{1680}\u{2000}\u{2001}\u{2002}\u{2003}\u{2004}"
  + "\u{2005}\u{2006}\u{2007}\u{2008}\u{2009}\u{200a}\u{2028}\u{2029}\u{202f}\u{205f}\u{3000}"

const apostrophes = "'’‘"

// One way to type an apostrophe, or a run of spaces.
data Typing { first: u8, more: List<u8> }

fn Typing.spelled(self, is_space: Bool) -> Text {
  choices = if is_space { spaces.char_list() } else { apostrophes.char_list() }
  picks = [@first][..] + @more.first_items(if is_space { 3 } else { 0 })
  picks.map(at => "{choices[Int(at) % choices.size]}").join("")
}

data Joint { is_space: Bool, asked: Typing, listed: Typing, next_word: u8 }

test "a city is found however its apostrophes and spaces are typed" (joints: List<Joint>) {
  words = ["", "d", "York", "İzmir", "Νέα", "São", "\u{301}"]
  var asked = "", listed = ""
  for joint in joints.first_items(10) {
    word = words[Int(joint.next_word) % words.size]
    asked.add(joint.asked.spelled(joint.is_space) + word)
    listed.add(joint.listed.spelled(joint.is_space) + word)
  }

  expect finds("L{asked}", "L{listed}")
}

test "no other character counts as an apostrophe or a space, or as nothing" {
  cities: List<Name> = ["a'b", "a b", "ab"]
  hotels = Catalog(File { hotels: cities.map(city => Hotel { id: city, city, rooms: [] }) })
  for code in 0..0x10000 {
    character = Char.of(u32(code)) else continue
    found = hotels.hotels_in("a{character}b").map(each => each.id).join(",")
    expect found
      == if apostrophes.contains("{character}") {
        "a'b"
      } else if spaces.contains("{character}") {
        "a b"
      } else {
        ""
      }
  }

  for city in ["a’'b", "a' b", "a \u{301} b"] { expect hotels.hotels_in(city).is_empty() }
}
