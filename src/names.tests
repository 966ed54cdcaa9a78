test "which bytes a name may start and go on with" {
  letters = "abcdefghijklmnopqrstuvwxyz"
  for code in 0..256 {
    char = "{Char(u8(code))}"
    expect is_set_name(char) == letters.contains(char)
    expect is_set_name("a{char}") == "{letters}0123456789_-".contains(char)
  }
}

test "a name has 1 to 32 bytes" {
  for size in 0..40 { expect is_set_name("a".repeat(size)) == (1 <= size <= 32) }
}

test "any file of a set is in the way of another set of that name" {
  file = each<Text>(
    "png-expected.tsv",
    "png-uncovered.tsv",
    "png-1-valid.bin",
    "png-007-valid.bin",
    "png-05-faulty-header.width.range.bin",
    "png-9-faulty-complete.bin",
  )
  expect is_in_the_way("png", file)
}

test "notes and other sets are only in the way of a set with no name" {
  file = each<Text>(
    "README.md",
    "png",
    "png-",
    "png-notes.txt",
    "png-sample.bin",
    "png-01-notes.bin",
    "png-valid.bin",
    "png-01-valid.bin.txt",
    "png-01-faulty-notes.txt",
    "png-expected.tsv.bak",
    "png-small-expected.tsv",
    "png-small-01-valid.bin",
    "png--1-valid.bin",
    "png--valid.bin",
    "apng-1-valid.bin",
    "png2-1-valid.bin",
    "png-2-1-valid.bin",
    "png-1-faulty-1-valid.bin",
    "png-1-faulty-expected.tsv",
    "1-valid.bin",
    "expected.tsv",
  )
  expect not is_in_the_way("png", file)
  expect is_in_the_way(none, file)
}

// Every name of up to three pieces that could be taken for parts of a file's name.
fn confusing_names() -> List<SetName> {
  pieces: List<Text> = ["", "-", "-1", "-valid", "-faulty", "-expected"]
  pieces.flat_map(a => pieces.flat_map(b => pieces.map(c => SetName("a{a}{b}{c}"))))
}

test "a set's files are in the way of its own name, and of no other" {
  sets = confusing_names()
  file =
    each<Text>("expected.tsv", "uncovered.tsv", "1-valid.bin", "10-faulty-valid.valid.size.bin")
  for set in sets {
    for other in sets {
      expect is_in_the_way(other, in_set(set, file)) == (other == set)
    }
  }
}
