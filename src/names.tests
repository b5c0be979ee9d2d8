// Case goes letter by letter, so this holds for whole names too.
test "a letter has the same key in each case" {
  for code in 0..0x2_0000 {
    letter = "{Char.of(u32(code)) else continue}"
    expect in_each_case(letter).all(other => key(other) == key(letter))
  }
}
