fn rule(take from: List<Sound>, take to: List<Letters>) -> Rule { Rule { from, to } }

fn u_umlaut(stem: Letters) -> Text {
  change(stem, [rule(["a", "a"], ["ö", "u"]), rule(["a"], ["ö"])])
}

test u_umlaut {
  "barn"  => "börn"
  "banan" => "bönun"
  "meðal" => "meðöl"
  "Ann"   => "Önn"
  "Hall"  => "Höll"
  "laun"  => "laun"
  "ár"    => "ár"
  "kassi" => "kassi"
  "þrjsk" => "þrjsk"
  ""      => ""
}

test "a j or a v changes with its vowel, and only if it's there" {
  rules = [rule(["jö"], ["i"]), rule(["va"], ["u"])]
  expect change("fjörð", rules) == "firð"
  expect change("Jörð", rules) == "Irð"
  expect change("völl", rules) == "völl"
  expect change("varð", rules) == "urð"
}

test "a diphthong is changed only as a whole" {
  expect change("hlaup", [rule(["au"], ["ey"])]) == "hleyp"
  expect change("hlaup", [rule(["u"], ["y"])]) == "hlaup"
  expect change("leit", [rule(["i"], ["í"]), rule(["e"], ["a"])]) == "leit"
}

test "a loanword's own vowel hides the vowels before it" {
  expect u_umlaut("salär") == "salär"
  expect u_umlaut("Malmø") == "Malmø"
  expect u_umlaut("kanülat") == "kanülöt"
}

test "a vowel can be dropped" {
  expect change("hamar", [rule(["a", "a"], ["ö", ""])]) == "hömr"
  expect change("jökul", [rule(["u"], [""])]) == "jökl"
}

type Piece = Int where 0 <= it < 12
type Pieces = List<Piece> where it.size <= 20
const pieces: List<Text> = ["a", "A", "u", "e", "i", "ö", "Ö", "j", "J", "v", "ð", "-"]

test "a change of any sound to itself keeps the stem" (stem: Pieces) {
  text = stem.map(piece => pieces[piece]).join("")
  sound: Sound = each("a", "u", "au", "ei", "ö", "jö", "va", "jau")
  expect unicode.lower(change(text, [rule([sound], [sound])])) == unicode.lower(text)
  expect change(text, [rule(["æ"], ["a"])]) == text
}

// Any other letter that a stem may have is a vowel, so a new one can't be overlooked.
const consonants = "bcçdðfghjklmnñpqrsßtvwxzþ-"
const nameable = "a á e é i í o ó u ú y ý æ ö au ei ey"

fn letters_where(is_wanted: fn(Str) -> Bool) -> List<Text> {
  List
    .filled_by(256, code => "{Char.of(u32(code)) else panic("it's in Latin-1")}")
    .filter(letter => spelling.is_form(letter) and is_wanted(unicode.lower(letter)))
}

type Picks = List<(u8, u8)> where it.size <= 8

// The stem is built from known syllables. Each run of the vowels that a rule can name is then tried
// as a rule, which writes a hyphen for each vowel that it changes.
test "a rule changes the stem's last vowels if it names them, and nothing else" (picks: Picks) {
  all_consonants = letters_where(letter => consonants.contains(letter))
  all_vowels = letters_where(letter => not consonants.contains(letter)) + ["au", "Ei", "ey"]
  onsets = picks.map(((pick, _)) => all_consonants[Int(pick) % all_consonants.size])
  written = picks.map(((_, pick)) => all_vowels[Int(pick) % all_vowels.size])
  spoken = written.map(vowel => unicode.lower(vowel))
  stem = List.filled_by(picks.size, i => onsets[i] + written[i]).join("") + "r"

  named = spoken.filter(vowel => nameable.words().has(vowel))
  for start in 0..named.size {
    for size in 1..=min(4, named.size - start) {
      from = named[start..start + size]
      kept = if spoken.last_items(size) == from { picks.size - size } else { picks.size }
      expected =
        List.filled_by(picks.size, i => onsets[i] + if i < kept { written[i] } else { "-" })
      rules = [rule(from.map(vowel => Sound(vowel)), List.filled(size, Letters("-")))]
      expect change(stem, rules) == expected.join("") + "r"
    }
  }
}
