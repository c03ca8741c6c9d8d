// A name has to show as something. That's tested as it comes in, and not by its type, so that one
// that was saved earlier still opens.
import unicode

// `is_blank` wouldn't do, since it knows only a few of the invisible characters.
pub fn is_visible(name: Str) -> Bool {
  for character in name.chars {
    if not is_unseen(character) { return true }
  }

  false
}

// Unicode counts this as a symbol.
const blank_braille = '\u{2800}'

fn is_unseen(character: Char) -> Bool {
  character.is_space()
    or unicode.is_default_ignorable(character)
    or unicode.category(character) is :control | :format
    or character == blank_braille
}
