import ./typing

test "no character but those listed is taken for another" {
  listed = typing.look_alikes.join([]) + typing.invisibles
  for code in 0..0x110000 {
    c = Char.of(u32(code)) else continue
    text = "a{c}b"
    if plain(text) != text { expect c.is_space() or listed.has("{c}") }
  }
}

test "spellings that differ only in case or in how an accent was typed look alike" {
  for code in 0..0x20000 {
    c = Char.of(u32(code)) else continue
    expect look_of(title_key("a{c}b")) == look_of("a{c}b")
  }
}
