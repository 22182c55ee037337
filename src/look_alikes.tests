test "the shortcuts give the key that reading the whole name does" {
  others = List.filled_by(128, code => "{Char(u8(code))}") + ["  ", "é", "\u{a0}", "\u{200b}"]
  for size in [0, 1, 7, 16, 40] {
    for at in 0..=size {
      for other in others {
        name = "X".repeat(at) + other + "y".repeat(size - at)
        key = unicode.name_key(as_read(name))
        expect key_of(name) == key
        expect not is_tidy_ascii(name) or name.lower_ascii() == key
      }
    }
  }
}

// The vocabulary keeps keys and names in one table, which ignores the case of ASCII letters.
test "a key is its own key, and ASCII capitals don't change it" (start: Text, end: Text) {
  name = start + each("", "\u{200b}", " \u{feff} ", "\u{ff29}\u{ad}\u{307}") + end
  expect key_of(key_of(name)) == key_of(name)
  expect key_of(name.upper_ascii()) == key_of(name)
}
