test "which bytes a name may start and go on with" {
  letters = "abcdefghijklmnopqrstuvwxyz"
  for code in 0..256 {
    char = "{Char(u8(code))}"
    expect is_set_name(char) == letters.contains(char)
    expect is_set_name("a{char}") == "{letters}0123456789_-".contains(char)
  }
}

test "a name has 1 to 32 bytes" {
  for size in 0..40 { expect is_set_name("a".repeat(size)) == (1 <= size <= 32) }
}
