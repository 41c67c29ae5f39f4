// What may be written in a form or a name, and when two forms count as the same.
import unicode

// The letters of Latin-1, which has the Icelandic alphabet and its neighbors'. Leaving out the rest
// of Unicode keeps a look-alike, such as "đ" for "ð", from hiding a clash.
fn is_letter(c: Char) -> Bool {
  c is 'a'..='z' | 'A'..='Z' | 'À'..='Ö' | 'Ø'..='ö' | 'ø'..='ÿ'
}

pub fn is_letters(text: Str) -> Bool {
  text.char_count() <= 100 and text.chars.all(c => is_letter(c) or c == '-')
}

pub fn is_form(text: Str) -> Bool { not text.is_empty() and is_letters(text) }

pub fn is_name(text: Str) -> Bool {
  1 <= text.char_count() <= 40 and text.chars.all(c => is_letter(c) or c is '0'..='9' | '-' | '_')
}

pub type Form = Text
  where is_form(it), "must be 1 to 100 letters or hyphens, in composed form (NFC)"

pub type Letters = Text
  where is_letters(it), "must be at most 100 letters or hyphens, in composed form (NFC)"

// The name of a pattern, a vowel change or a cell.
pub type Name = Text where is_name(it), "must be 1 to 40 letters, digits, hyphens or underscores"

pub fn is_capital(c: Char) -> Bool { c is 'A'..='Z' | 'À'..='Ö' | 'Ø'..='Þ' }

// Forms with the same key are the same form, both to a lookup and in a clash.
pub fn key_of(form: Str) -> Text { unicode.lower(unicode.nfc(form)) }

test is_form {
  "þjóðfélagsfræði" => true
  "Norður-Ameríka"  => true
  ""                => false
  "tvö orð"         => false
  "orđ"             => false
  "to\u{308}lva"    => false
}

test key_of {
  "ÞÖLL"         => "þöll"
  "to\u{308}lva" => "tölva"
  "ár"           => "ár"
}
