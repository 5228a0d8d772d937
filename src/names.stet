// Says which names are the same. Two names match if they have the same key.
import unicode

// Ignores case, spaces and characters that don't show. Room 1-12 isn't room 11-2.
pub fn strict_key(name: Str) -> Text {
  letters = name.char_list().filter(c => not c.is_space() and not unicode.is_default_ignorable(c))
  unicode.name_key(Text.from_chars(letters))
}

// Also ignores punctuation, symbols and the accents on Latin and Greek letters, unless that leaves
// nothing.
pub fn loose_key(name: Str) -> Text {
  strict = strict_key(name)
  var key = "", keeps_marks = true
  for c in unicode.nfd(strict).chars {
    if is_shared_mark(c) {
      // This mark belongs to the character before it, as in é, й or ≠.
      if keeps_marks { key.push_char(c) }
    } else if is_sign(c) {
      keeps_marks = false
    } else {
      key.push_char(plain_letter(c))
      keeps_marks = unicode.script(c) is not :latin | :greek
    }
  }

  if key.is_empty() { strict } else { key }
}

// Whether it's a mark with no script of its own.
fn is_shared_mark(c: Char) -> Bool {
  script = unicode.script(c)
  script is :inherited or (script is :common and unicode.category(c) is :spacing_mark)
}

// Unicode counts the apostrophes of Kaʻiulani and OʼNeil as letters, but they look like any other.
fn is_sign(c: Char) -> Bool {
  unicode.is_punctuation_or_symbol(c) or c is '\u{2BB}' | '\u{2BC}'
}

// Unicode doesn't take these accents apart from their letters. The capital of ı is that of i.
table plain_letter(c: Char) -> Char {
  'đ'  => 'd'
  'ħ'  => 'h'
  'ı'  => 'i'
  'ł'  => 'l'
  'ø'  => 'o'
  'ŧ'  => 't'
  else => c
}
