// What people may be called, and which names count as the same.
import unicode
import server/store

// A form shows the message that follows the `where`.
pub type UserName = Text
  where not it.is_blank() and it.char_count() <= 100, "Enter a name of up to 100 characters."

// Two names are the same if they have the same key.
pub fn key_of(name: Str) -> Text { unicode.name_key(unicode.words(name).join(" ")) }

pub table NameRefusal | message: Literal {
  hidden_character    | "A name can't have a line break, or any other control or invisible character."
  no_letter           | "A name needs a letter or a digit."
  reserved            | "That name is reserved. Choose another."
  taken               | "That name is taken. Choose another."
}

// Why nobody may choose this name, whoever holds it. This isn't a `where` on UserName, since saved
// names may break these rules.
pub fn fault_in(name: Str) -> NameRefusal? {
  if name.chars.any(is_hidden) { return :hidden_character }
  if not name.chars.any(c => unicode.is_letter(c) or unicode.is_digit(c)) { return :no_letter }
  if key_of(name) is "you" | "your rival" | "admin" { :reserved } else { none }
}

pub fn is_hidden(c: Char) -> Bool {
  unicode.is_default_ignorable(c)
    or unicode.category(c) is :control | :line_separator | :paragraph_separator
}

// The key can't be unique, since saved names may share one. `State.rules` lets no more do so.
pub data NameIndexes { by_key: store.Index<Text> }

pub NameIndexes is store.Indexes<Text, UserName> {
  fn add_keys(edit self, _id: Text, name: UserName) { @by_key.add(key_of(name)) }
}
