test "a name is trimmed, and has 1 to 40 characters however many bytes they take" {
  character = each("a", "ë", "e\u{308}", "⚽", "🇳🇴")
  for size in [1, 40] {
    expect name_from(" \t{character.repeat(size)}\u{a0} ") == character.repeat(size)
  }

  expect name_from(character.repeat(41)) is none
}

expect ["", "   ", "\u{a0}\u{3000}"].all(it => name_from(it) is none)
