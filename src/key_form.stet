// How a unique key's value is stored. A long one is stored as its digest, since a row's eight keys
// may all have one cell, which may triple in UTF-8.
must only panic explicitly

import codec
import sha256

// `key` is the key's position in its layout. No value begins with a NUL, so none is taken for a
// digest. To change what this gives, give `State.owners` a new version.
pub fn stored(key: Size, take value: Text) -> Text {
  claim result.bytes == stored_form(key, (old value).bytes)

  if value.size <= max_whole_size(key) { return value }
  "\u{0}{codec.base64(sha256.sha256(value))}"
}

// Whole values are quicker to save if they come in order, so a layout's first keys get more room.
fn max_whole_size(key: Size) -> Size {
  if key < 2 { 256 } else { 64 }
}

// ## For claims

pub spec fn stored_form(key: Size, value: [u8]) -> [u8] {
  opaque

  claim result.size <= if key < 2 { 256 } else { 64 }
  claim if is_utf8(value) { is_utf8(result) }

  if value.size <= max_whole_size(key) { return value }
  [0] + codec.standard_base64_of(sha256.sha256_of(value))
}

// Both values are too long for this key to store whole, and have one digest. Nobody has ever found
// two such values. The sizes are README.md's, and so aren't taken from `max_whole_size`.
pub spec fn collide(key: Int, one: [u8], other: [u8]) -> Bool {
  one != other
    and min(one.size, other.size) > (if key < 2 { 256 } else { 64 })
    and sha256.sha256_of(one) == sha256.sha256_of(other)
}

pub proof fn values_stay_apart(key: Size, one: [u8], other: [u8]) {
  require one.first() != 0, other.first() != 0
  claim if stored_form(key, one) == stored_form(key, other) {
    one == other or collide(key, one, other)
  }

  // Both digests can be read back from their base64, so equal forms have equal digests.
  codec.base64_round_trip(sha256.sha256_of(one), codec.base64_standard)
  codec.base64_round_trip(sha256.sha256_of(other), codec.base64_standard)
}
