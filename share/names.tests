import unicode

test "no character that can't be seen tells two names apart, wherever it is" {
  for code in 0..=0x10ffff {
    unseen = Char.of(u32(code)) else continue
    is_invisible = "{unseen}".is_blank()
      or unicode.category(unseen) is :control
      or unicode.is_default_ignorable(unseen)
    if not is_invisible { continue }

    // The last has it between a letter and its accent.
    for name in ["{unseen}Café", "Ca{unseen}fé", "Café{unseen}", "Cafe{unseen}\u{301}"] {
      expect name_key(name) == name_key("Café")
    }
  }
}
