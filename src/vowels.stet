// Vowel changes, such as the u-umlaut that turns "barn" into "börn".
import json { Json }
import unicode
import ./spelling { Letters }

// A diphthong is one vowel, so a rule for "a" or "u" leaves "au" alone. They come first, since the
// first match is taken.
const vowels: List<Text> = [
  "au", "ei", "ey", "a", "á", "e", "é", "i", "í", "o", "ó", "u", "ú", "y", "ý", "æ", "ö",
]

// The other vowels that a stem may have. No rule names one, so none reaches past it.
const foreign_vowels: List<Text> = [
  "à", "â", "ã", "ä", "å", "è", "ê", "ë", "ì", "î", "ï", "ò", "ô", "õ", "ø", "ù", "û", "ü", "ÿ",
]

const stem_vowels: List<Text> = vowels + foreign_vowels

// A j or a v may change along with the vowel after it, as in "fjörð" and "firð".
fn vowel_of(sound: Str) -> Str {
  sound.strip_prefix("j") else sound.strip_prefix("v") else sound
}

pub type Sound = Text
  where vowels.has(vowel_of(it)), "must be a lower-case vowel, with or without j or v first"

// Replaces the stem's last vowels, if they're the ones in `from`. An empty `to` drops its vowel.
pub data Rule is Json { from: List<Sound>, to: List<Letters> }
  where 1 <= from.size <= 4 and to.size == from.size, "must have 1 to 4 in both `from` and `to`"

pub type Rules = List<Rule> where 1 <= it.size <= 32

data Syllable { consonants: Text, vowel: Text }

// Returns the stem's syllables, each ending with its vowel, and the consonants after the last one.
fn split_syllables(stem: Str) -> (List<Syllable>, Text) {
  var syllables = List<Syllable>(), consonants = "", rest = stem
  while rest.chars.first() is some(first) {
    lower = unicode.lower(rest.first_bytes(2))
    if stem_vowels.first_where(vowel => lower.starts_with(vowel)) is some(vowel) {
      syllables.push(Syllable {
        consonants: replace(edit consonants, ""),
        vowel: rest[..vowel.size],
      })

      rest = rest[vowel.size..]
    } else {
      consonants.push_char(first)
      rest = rest[first.utf8_size()..]
    }
  }

  (syllables, consonants)
}

fn Syllable.text(self) -> Text { @consonants + @vowel }

// Returns none unless the syllable ends with the sound `from`.
fn Syllable.changed(self, from: Str, to: Str) -> Text? {
  text = @text()
  if vowel_of(from) != unicode.lower(@vowel) or not unicode.lower(text).ends_with(from) {
    return none
  }

  at = text.size - from.size
  is_capital = text[at..].chars.first() is some(first) and unicode.is_upper(first)
  text[..at] + if is_capital { capitalized(to) } else { to }
}

fn capitalized(text: Str) -> Text {
  first = text.chars.first() else return ""
  "{unicode.upper_char(first)}{text[first.utf8_size()..]}"
}

fn Rule.applied_to(self, syllables: [Syllable]) -> Text? {
  kept = try Size.of(syllables.size - @from.size)
  var changed = syllables[..kept].map(syllable => syllable.text()).join("")
  for i, syllable in syllables[kept..] { changed.add(try syllable.changed(@from[i], @to[i])) }
  changed
}

fn is_in_capitals(stem: Str) -> Bool {
  letters = stem.chars.filter(c => c != '-')
  letters.size >= 2 and letters.all(c => spelling.is_capital(c))
}

// "ÿ" stays small, since no form may have its capital.
fn in_capitals(text: Str) -> Text { unicode.upper(text).replace("Ÿ", "ÿ") }

// Applies the first rule that fits. If none does, the stem stays as it is.
pub fn change(stem: Letters, rules: [Rule]) -> Text {
  (syllables, last_consonants) = split_syllables(stem)
  for rule in rules {
    changed = (rule.applied_to(syllables) else continue) + last_consonants
    return if is_in_capitals(stem) { in_capitals(changed) } else { changed }
  }

  stem
}
