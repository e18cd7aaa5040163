// A name, in the one spelling by which a registry knows it.

import bytes { Bytes }
import unicode

// Only the two functions below make one, so a caller has to decide whether case matters. Otherwise
// someone could take "Ann" while "ann" rests. Use the same one for all of a registry's names.
pub type Name { pub readonly text: Text }

pub Name is Equal, Bytes

pub Name is Shown {
  fn text(self) -> Text { @text }
}

// For names that people type, such as usernames and channels. It ignores case, whitespace at either
// end, and whether an accented letter was typed as one character or two.
pub fn Name.typed(text: Str) -> Name { Name { text: unicode.name_key(text) } }

// For names in which every byte matters, such as short links.
pub fn Name.exact(text: Str) -> Name { Name { text } }
