fn rule(take from: List<Sound>, take to: List<Letters>) -> Rule { Rule { from, to } }

fn u_umlaut(stem: Letters) -> Text {
  change(stem, [rule(["a", "a"], ["ö", "u"]), rule(["a"], ["ö"])])
}

test u_umlaut {
  "barn"  => "börn"
  "banan" => "bönun"
  "meðal" => "meðöl"
  "Ann"   => "Önn"
  "Hall"  => "Höll"
  "laun"  => "laun"
  "ár"    => "ár"
  "kassi" => "kassi"
  "þrjsk" => "þrjsk"
  ""      => ""
}

test "a j or a v changes with its vowel, and only if it's there" {
  rules = [rule(["jö"], ["i"]), rule(["va"], ["u"])]
  expect change("fjörð", rules) == "firð"
  expect change("Jörð", rules) == "Irð"
  expect change("völl", rules) == "völl"
  expect change("varð", rules) == "urð"
}

test "a diphthong is changed only as a whole" {
  expect change("hlaup", [rule(["au"], ["ey"])]) == "hleyp"
  expect change("hlaup", [rule(["u"], ["y"])]) == "hlaup"
  expect change("leit", [rule(["i"], ["í"]), rule(["e"], ["a"])]) == "leit"
}

test "a loanword's own vowel hides the vowels before it" {
  expect u_umlaut("salär") == "salär"
  expect u_umlaut("Malmø") == "Malmø"
  expect u_umlaut("kanülat") == "kanülöt"
}

test "a vowel can be dropped" {
  expect change("hamar", [rule(["a", "a"], ["ö", ""])]) == "hömr"
  expect change("jökul", [rule(["u"], [""])]) == "jökl"
}

type Piece = Int where 0 <= it < 12
type Pieces = List<Piece> where it.size <= 20
const pieces: List<Text> = ["a", "A", "u", "e", "i", "ö", "Ö", "j", "J", "v", "ð", "-"]

test "a change of any sound to itself keeps the stem" (stem: Pieces) {
  text = stem.map(piece => pieces[piece]).join("")
  sound: Sound = each("a", "u", "au", "ei", "ö", "jö", "va", "jau")
  expect unicode.lower(change(text, [rule([sound], [sound])])) == unicode.lower(text)
  expect change(text, [rule(["æ"], ["a"])]) == text
}
