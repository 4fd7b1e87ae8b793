// Which spellings of a city's name are the same city, in a search and in the file alike.
import unicode

const dot_above: Char = '\u{307}'

// Names have one key if they differ only in case, in whether an accent is a character of its own,
// in curly apostrophes, or in the white space around and between words. `unicode.name_key` misses
// two ways of writing capitals: Turkish pairs i with İ and ı with I, and Greek leaves off the
// accents.
pub fn city_key(city: Str) -> Text {
  var key = "", letter: Char = ' '
  for c in unicode.nfd(unicode.name_key(city)).chars {
    if unicode.category(c) is not :nonspacing_mark {
      letter = plain(c)
      if not (letter == ' ' and key.ends_with(" ")) { key.push_char(letter) }
    } else if unicode.script(letter) is not :greek and not (letter == 'i' and c == dot_above) {
      key.push_char(c)
    }
  }

  key
}

fn plain(c: Char) -> Char {
  match c {
    'ı' => 'i'
    '’' | '‘' => '\''
    else => if c.is_space() { ' ' } else { c }
  }
}
