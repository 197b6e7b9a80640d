// Which characters a file's bytes stand for.
must only panic explicitly

// Both have ASCII's bytes, so a file is cut into rows and cells before it's decoded.
pub type Encoding = utf8 | windows1252

// Returns none if the bytes aren't text. A NUL is valid in either encoding, but in practice it
// means that the file is UTF-16, or isn't text.
pub fn Encoding.decode(self, take bytes: List<u8>) -> Text? {
  claim result?.bytes == @text_of(old bytes)

  if bytes.has(0) { return none }
  if self is :utf8 { return bytes.into_text() }

  var text = ""
  for at, byte in bytes {
    invariant bytes[..at].all(done => windows_char(done) is not none)
      and text.bytes == windows_text(bytes[..at])

    text.push_char(try windows_char(byte))
  }

  text
}

// Windows-1252 is Latin-1, apart from the bytes from 0x80 to 0x9f.
table windows_char(byte: u8) -> Char? {
  0x81 or 0x8d or 0x8f or 0x90 or 0x9d => none
  0x80                                 => '€'
  0x82                                 => '\u{201a}'
  0x83                                 => 'ƒ'
  0x84                                 => '\u{201e}'
  0x85                                 => '…'
  0x86                                 => '†'
  0x87                                 => '‡'
  0x88                                 => '\u{2c6}'
  0x89                                 => '‰'
  0x8a                                 => 'Š'
  0x8b                                 => '\u{2039}'
  0x8c                                 => 'Œ'
  0x8e                                 => 'Ž'
  0x91                                 => '\u{2018}'
  0x92                                 => '\u{2019}'
  0x93                                 => '\u{201c}'
  0x94                                 => '\u{201d}'
  0x95                                 => '•'
  0x96                                 => '\u{2013}'
  0x97                                 => '\u{2014}'
  0x98                                 => '\u{2dc}'
  0x99                                 => '™'
  0x9a                                 => 'š'
  0x9b                                 => '\u{203a}'
  0x9c                                 => 'œ'
  0x9e                                 => 'ž'
  0x9f                                 => 'Ÿ'
  else                                 => Char(byte)
}

// ## For claims

pub spec fn is_text(cell: [u8]) -> Bool { is_utf8(cell) and not cell.has(0) }

// What `decode` gives, in UTF-8.
pub spec fn Encoding.text_of(self, bytes: [u8]) -> [u8]? {
  claim if result is some(text) { is_text(text) and text.size <= @max_text_size(bytes.size) }

  match self {
    :utf8 => if is_text(bytes) { bytes } else { none }
    :windows1252 => if bytes.has(0) or bytes.any(byte => windows_char(byte) is none) {
      none
    } else {
      windows_text(bytes)
    }
  }
}

pub spec fn Encoding.max_text_size(self, size: Int) -> Int {
  if self is :utf8 { size } else { 3 * size }
}

spec fn windows_text(bytes: [u8]) -> [u8] {
  claim is_utf8(result)
    and result.size <= 3 * bytes.size
    and if not bytes.has(0) { not result.has(0) }

  last = bytes.last() else return []
  earlier = windows_text(bytes[..bytes.size - 1])
  if windows_char(last) is some(char) { earlier + utf8_of(Int(char)) } else { earlier }
}
