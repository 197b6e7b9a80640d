const unused: [u8] = [0x81, 0x8d, 0x8f, 0x90, 0x9d]

expect Encoding.utf8.decode([0xc3, 0xa9]) == "é"
expect Encoding.windows1252.decode([0xc3, 0xa9]) == "Ã©"
expect each(Encoding.all).decode(['a', 0]) is none
expect Encoding.windows1252.decode(['a', unused[each(0..5)], 'b']) is none

test "every other byte of Windows-1252 is one character" {
  bytes = List.filled_by(255, at => u8(at + 1)).filter(byte => not unused.has(byte))
  expect Encoding.windows1252.decode(bytes)
    == Text.from_latin1(bytes[..127])
      + "€‚ƒ„…†‡ˆ‰Š‹ŒŽ‘’“”•–—˜™š›œžŸ"
      + Text.from_latin1(bytes[154..])
}
