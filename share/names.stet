// When two spellings of a school or a neighborhood count as the same.
import unicode

// Two names are the same if their keys are. A page draws several spaces as one, and some characters
// not at all, so those can't tell two names apart.
pub fn name_key(name: Str) -> Text {
  unicode.name_key(unicode.split_where(name, is_unseen).join(""))
}

fn is_unseen(c: Char) -> Bool {
  c.is_space() or unicode.is_default_ignorable(c) or unicode.category(c) is :control
}

expect name_key(each(" OLD  ELM ", "old\u{a0}elm", "Old\tElm", "OldElm")) == name_key("Old Elm")
expect name_key(each("Old Elms", "Elm Old", "Öld Elm")) != name_key("Old Elm")
