// Which names count as the same. Those that differ only in case, spacing or invisible characters
// are repeats, or one player could be listed twice.
import unicode

// Each name has visible characters, and those differ from any other's by more than case.
pub spec fn are_distinct(names: [Text]) -> Bool {
  opaque

  names.all(name => not key_of(name).is_empty()) and names.all_distinct(name => key_of(name))
}

// Two names are the same if their keys are, and a name is blank if its key is empty.
pub fn key_of(name: Str) -> Text {
  claim never panics
  claim terminates

  // The filter comes first, so that nothing is left between a letter and its accent.
  unicode.name_key(Text.from_chars(name.char_list().filter(c => is_visible(c))))
}

fn is_visible(c: Char) -> Bool {
  not (c.is_space() or unicode.category(c) is :control or unicode.is_default_ignorable(c))
}
