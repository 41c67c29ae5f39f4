fn rule(take from: List<Sound>, take to: List<Letters>) -> Rule { Rule { from, to } }

fn u_umlaut(stem: Letters) -> Text {
  change(stem, [rule(["a", "a"], ["ö", "u"]), rule(["a"], ["ö"])])
}

test u_umlaut {
  "barn"  => "börn"
  "banan" => "bönun"
  "meðal" => "meðöl"
  "Ann"   => "Önn"
  "Hall"  => "Höll"
  "laun"  => "laun"
  "ár"    => "ár"
  "kassi" => "kassi"
  "þrjsk" => "þrjsk"
  ""      => ""
}

test "a j or a v changes with its vowel, and only if it's there" {
  rules = [rule(["jö"], ["i"]), rule(["va"], ["u"])]
  expect change("fjörð", rules) == "firð"
  expect change("Jörð", rules) == "Irð"
  expect change("völl", rules) == "völl"
  expect change("varð", rules) == "urð"
}

test "a diphthong is changed only as a whole" {
  expect change("hlaup", [rule(["au"], ["ey"])]) == "hleyp"
  expect change("hlaup", [rule(["u"], ["y"])]) == "hlaup"
  expect change("leit", [rule(["i"], ["í"]), rule(["e"], ["a"])]) == "leit"
}

test "a loanword's own vowel hides the vowels before it" {
  expect u_umlaut("salär") == "salär"
  expect u_umlaut("Malmø") == "Malmø"
  expect u_umlaut("kanülat") == "kanülöt"
}

test "a stem in capitals gets only letters that a form may have" {
  expect change("HLAUP", [rule(["au"], ["eÿ"])]) == "HLEÿP"
  expect change("HLAUP", [rule(["au"], ["aß"])]) == "HLASSP"
}

test "a vowel can be dropped" {
  expect change("hamar", [rule(["a", "a"], ["ö", ""])]) == "hömr"
  expect change("jökul", [rule(["u"], [""])]) == "jökl"
}

type Piece = Int where 0 <= it < 12
type Pieces = List<Piece> where it.size <= 20
const pieces: List<Text> = ["a", "A", "u", "e", "i", "ö", "Ö", "j", "J", "v", "ð", "-"]

test "a change of any sound to itself keeps the stem" (stem: Pieces) {
  text = stem.map(piece => pieces[piece]).join("")
  sound: Sound = each("a", "u", "au", "ei", "ö", "jö", "va", "jau")
  expect unicode.lower(change(text, [rule([sound], [sound])])) == unicode.lower(text)
  expect change(text, [rule(["æ"], ["a"])]) == text
}

// Any other letter that a stem may have is a vowel, so a new one can't be overlooked.
const consonants = "bcçdðfghjklmnñpqrsßtvwxzþ-"
const nameable = "a á e é i í o ó u ú y ý æ ö au ei ey"

fn letters_where(is_wanted: fn(Str) -> Bool) -> List<Text> {
  List
    .filled_by(256, code => "{Char.of(u32(code)) else panic("it's in Latin-1")}")
    .filter(letter => spelling.is_form(letter) and is_wanted(unicode.lower(letter)))
}

type Picks = List<(u8, u8)> where it.size <= 8

// The stem is built from known syllables. Each run of the vowels that a rule can name is then tried
// as a rule, which writes a hyphen for each vowel that it changes.
test "a rule changes the stem's last vowels if it names them, and nothing else" (picks: Picks) {
  all_consonants = letters_where(letter => consonants.contains(letter))
  all_vowels = letters_where(letter => not consonants.contains(letter)) + ["au", "Ei", "ey"]
  onsets = picks.map(((pick, _)) => all_consonants[Int(pick) % all_consonants.size])
  written = picks.map(((_, pick)) => all_vowels[Int(pick) % all_vowels.size])
  spoken = written.map(vowel => unicode.lower(vowel))
  stem = List.filled_by(picks.size, i => onsets[i] + written[i]).join("") + "r"

  named = spoken.filter(vowel => nameable.words().has(vowel))
  for start in 0..named.size {
    for size in 1..=min(4, named.size - start) {
      from = named[start..start + size]
      kept = if spoken.last_items(size) == from { picks.size - size } else { picks.size }
      expected =
        List.filled_by(picks.size, i => onsets[i] + if i < kept { written[i] } else { "-" })
      rules = [rule(from.map(vowel => Sound(vowel)), List.filled(size, Letters("-")))]
      expect change(stem, rules) == expected.join("") + "r"
    }
  }
}

// A consonant, a vowel, and the two letters that a rule puts in the vowel's place.
type Parts = List<(u8, u8, u8, u8)> where 1 <= it.size <= 4

fn pick(letters: [Text], at: u8) -> Text { letters[Int(at) % letters.size] }

// A capital vowel with only hyphens before it is the one stem here that has a single capital.
test "what a rule puts in is all capitals only if the stem is" (parts: Parts, small_at: u8) {
  has_capital = letters_where(letter => spelling.is_form(unicode.upper(letter)) and letter != "ß")
  letters = has_capital.map(letter => unicode.lower(letter))
  hard = letters.filter(letter => consonants.contains(letter))
  onsets = parts.map(part => unicode.upper(pick(hard, part.0)))
  from = parts.map(part => Sound(pick(nameable.words().map(vowel => Text(vowel)), part.1)))
  to = parts.map(part => Letters(pick(letters, part.2) + pick(letters, part.3)))
  rules = [rule(from, to)]

  in_capitals = List.filled_by(parts.size, i => onsets[i] + unicode.upper(from[i])).join("")
  all_capital = List.filled_by(parts.size, i => onsets[i] + unicode.upper(to[i])).join("")
  first_capital = List
    .filled_by(parts.size, i => {
      onsets[i] + unicode.upper(pick(letters, parts[i].2)) + pick(letters, parts[i].3)
    })
    .join("")

  is_single = in_capitals.replace("-", "").char_count() == 1
  expect change(in_capitals, rules) == if is_single { first_capital } else { all_capital }

  small = pick(hard.filter(letter => letter != "-") + ["ß"], small_at)
  expect change(in_capitals + small, rules) == first_capital + small
  expect change(small + in_capitals, rules) == small + first_capital
  expect change(unicode.lower(in_capitals), rules) == unicode.lower(all_capital)
}
