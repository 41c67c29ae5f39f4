// The claims on lookups and clashes take `key_of` as it is. These tests compare it with an alphabet
// that's written out here.

// Each letter in lower case, as a capital, and decomposed if it can be.
const letters = """
  a A, b B, c C, d D, e E, f F, g G, h H, i I, j J, k K, l L, m M, n N, o O, p P, q Q, r R, s S,
  t T, u U, v V, w W, x X, y Y, z Z, ß ẞ, à À a\u{300} A\u{300}, á Á a\u{301} A\u{301},
  â Â a\u{302} A\u{302}, ã Ã a\u{303} A\u{303}, ä Ä a\u{308} A\u{308}, å Å a\u{30a} A\u{30a},
  æ Æ, ç Ç c\u{327} C\u{327}, è È e\u{300} E\u{300}, é É e\u{301} E\u{301},
  ê Ê e\u{302} E\u{302}, ë Ë e\u{308} E\u{308}, ì Ì i\u{300} I\u{300}, í Í i\u{301} I\u{301},
  î Î i\u{302} I\u{302}, ï Ï i\u{308} I\u{308}, ð Ð, ñ Ñ n\u{303} N\u{303},
  ò Ò o\u{300} O\u{300}, ó Ó o\u{301} O\u{301}, ô Ô o\u{302} O\u{302}, õ Õ o\u{303} O\u{303},
  ö Ö o\u{308} O\u{308}, ø Ø, ù Ù u\u{300} U\u{300}, ú Ú u\u{301} U\u{301},
  û Û u\u{302} U\u{302}, ü Ü u\u{308} U\u{308}, ý Ý y\u{301} Y\u{301}, þ Þ,
  ÿ Ÿ y\u{308} Y\u{308}, -
  """

const alphabet: List<Text> = letters.split(',').map(letter => Text(letter))

fn spellings(letter: Int) -> List<Text> { alphabet[letter].words().map(word => Text(word)) }

fn all_spellings() -> List<(Int, Text)> {
  List
    .filled_by(alphabet.size, letter => spellings(letter).map(text => (letter, text)))
    .flat_map(all => all)
}

test "two spellings have the same key only if they're the same letter" {
  all = all_spellings()
  for (letter, text) in all {
    for (other_letter, other_text) in all {
      expect (key_of(text) == key_of(other_text)) == (letter == other_letter)
    }
  }
}

test "no letter's key depends on its neighbor" {
  all = all_spellings()
  for (first, first_text) in all {
    for (second, second_text) in all {
      expect key_of(first_text + second_text) == spellings(first)[0] + spellings(second)[0]
    }
  }
}

test "a form has the same key however each of its letters is written" (choices: List<(u8, u8)>) {
  var written = "", plain = ""
  for (letter, way) in choices {
    ways = spellings(Int(letter) % alphabet.size)
    written.add(ways[Int(way) % ways.size])
    plain.add(ways[0])
  }

  expect key_of(written) == plain
}

test "no other character can be stored, or be taken for a letter" {
  known = Set.of(all_spellings().map(((_, text)) => text))
  var strays = List<Text>()
  for code in 0..0x11_0000 {
    c = Char.of(u32(code)) else continue
    text = "{c}"
    expect is_form(text) == (code < 256 and known.has(text))
    if not known.has(text) and is_form(key_of(text)) { strays.push(text) }
  }

  // Unicode defines the kelvin and angstrom signs as the letters K and Å.
  expect strays == ["\u{212a}", "\u{212b}"]
}
