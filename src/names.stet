// Which spellings of a name are the same flight.
import unicode

// Two spellings of one flight would silently break its circuit and give too short a period. So
// case, joiners and the kind of a dash are ignored, and other invisible characters are refused.
pub fn key_of(name: Str) -> Text? {
  claim never panics
  claim terminates

  spelling = plain_spelling(name)
  if spelling.is_empty() or spelling.char_list().any(is_hidden) { return none }
  unicode.name_key(spelling)
}

fn plain_spelling(name: Str) -> Text {
  var spelling = ""
  for character in name.chars {
    if is_joiner(character) { continue }
    spelling.push_char(if is_dash(character) { '-' } else { character })
  }

  spelling
}

// These can't be refused, since Indian scripts spell words with them.
fn is_joiner(character: Char) -> Bool { character is '\u{200c}' | '\u{200d}' }

fn is_dash(character: Char) -> Bool {
  character == minus_sign or unicode.category(character) == :dash_punctuation
}

const minus_sign: Char = '\u{2212}'

fn is_hidden(character: Char) -> Bool {
  character.is_unsafe_to_print()
    or unicode.is_default_ignorable(character)
    or unicode.category(character) == :format
    or is_drawn_blank(character)
}

// Such as the empty braille cell, or what's left of a pasted picture. No Unicode property has them.
fn is_drawn_blank(character: Char) -> Bool {
  character is '\u{2800}' | '\u{fffc}' | '\u{13441}' | '\u{13442}' | '\u{16fe4}' | '\u{1d159}'
}
