// A set's name, which goes in front of its files' names so that several sets can share a folder.

const max_name_bytes = 32

pub type SetName = Text
  where is_set_name(it),
    "has to be a lowercase letter, and then up to 31 lowercase letters, digits, _ or -"

fn is_set_name(text: Str) -> Bool {
  text.size <= max_name_bytes
    and text.get(0) is some('a'..='z')
    and text.bytes.all(byte => byte is 'a'..='z' | '0'..='9' | '_' | '-')
}

// Returns what a file is called in the set of that name, if it has one.
pub fn in_set(set: SetName?, file: Str) -> Text {
  claim if set is some(name) {
    result.bytes == name.bytes + ['-'] + file.bytes
  } else {
    result == file
  }

  if set is some(name) { "{name}-{file}" } else { file }
}

// Whether a file that's in the folder keeps a new set out. A set without a name needs the folder to
// itself. One with a name mustn't join any part of an older set of that name.
pub fn is_in_the_way(set: SetName?, file: Str) -> Bool {
  // A set's lists always keep a second set of that name out.
  claim if file == in_set(set, "expected.tsv") or file == in_set(set, "uncovered.tsv") { result }

  // A file that doesn't begin with the name never does.
  claim if result and set is some(name) { file.bytes.starts_with(name.bytes + ['-']) }

  name = set else return true
  owner(file) == name
}

// Returns the name of the set that could have a file of this name. It reads from the end, since a
// set's name may have hyphens and digits, while a rule's has no hyphen.
fn owner(file: Str) -> Str? {
  (start, some(end)) = file.cut_last('-') else return none
  if end is "expected.tsv" | "uncovered.tsv" { return start }
  if not end.ends_with(".bin") { return none }
  numbered = if end == "valid.bin" { start } else { try start.strip_suffix("-faulty") }
  (name, some(number)) = numbered.cut_last('-') else return none
  if number.is_empty() or not number.bytes.all(byte => byte.is_digit()) { return none }
  name
}
