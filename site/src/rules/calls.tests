import ./lessons { Lesson }

test "a name is trimmed, and has 1 to 40 characters however many bytes they take" {
  character = each("a", "ë", "e\u{308}", "⚽", "🇳🇴")
  for size in [1, 40] {
    expect name_from(" \t{character.repeat(size)}\u{a0} ") == character.repeat(size)
  }

  expect name_from(character.repeat(41)) is none
}

expect ["", "   ", "\u{a0}\u{3000}"].all(it => name_from(it) is none)

fn link_of(call: Str, count: Int) -> Text {
  codec.base64_url("[{List.filled(count, call).join(",")}]")
}

test "a link that breaks any limit is refused" {
  call = json.encode(Call(Lesson.miles_off.scene()))
  expect from_link(link_of(call, 20))?.size == 20 and from_link(link_of(call, 21)) is none
  (from, to) = each(
    ("Miles off!", ""),
    ("Miles off!", " Miles off!"),
    ("Miles off!", "abcdefghijklmnopqrstuvwxyzabcdefghijklmno"),
    (`"x":3200`, `"x":3201`),
    (`"shirt":7`, `"shirt":9`),
  )
  expect from_link(link_of(call.replace(from, to), 1)) is none
}

test "a link that's cut off anywhere is refused" {
  whole = to_link([Call(Lesson.miles_off.scene()), Call(Lesson.own_half.scene())])
  for size in 0..whole.size { expect from_link(whole.first_bytes(size)) is none }
}

test "a merge adds a second copy of a call, and refuses to overfill the list" {
  (one, two) = (Call(Lesson.own_half.scene()), Call(Lesson.dead_level.scene()))
  expect merge([one], [one, one], [two, one]) == some([two, one, one])
  expect merge([one], [one, one], List.filled(19, two))?.size == 20
  expect merge([one], [one, one], List.filled(20, two)) is none
}
