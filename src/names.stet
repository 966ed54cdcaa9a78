// A set's name, which goes in front of its files' names so that several sets can share a folder.

const max_name_bytes = 32

pub type SetName = Text
  where is_set_name(it),
    "has to be a lowercase letter, and then up to 31 lowercase letters, digits, _ or -"

fn is_set_name(text: Str) -> Bool {
  text.size <= max_name_bytes
    and text.get(0) is some('a'..='z')
    and text.bytes.all(byte => byte is 'a'..='z' | '0'..='9' | '_' | '-')
}

// Returns what a file is called in the set of that name, if it has one.
pub fn in_set(set: SetName?, file: Str) -> Text {
  claim if set is some(name) {
    result.bytes == name.bytes + ['-'] + file.bytes
  } else {
    result == file
  }

  if set is some(name) { "{name}-{file}" } else { file }
}
