// One import's progress. Other modules can't write its fields.
import crc
import server/store
import ./layout { Layout }
import ./refusal { Refusal }
import ./splitter

// Without this, a file of empty lines would take far more of the disk than of its quota.
const row_overhead = 64

// An id is never used twice, though a name may be. Clients don't see ids, which would show how
// many imports other customers have begun.
pub type ImportId = distinct Int

// What a client sees in place of an id. It counts just its own customer's imports, from 1. Those
// that an earlier build began all have 0.
pub type Serial = Size

pub type Phase = receiving | correcting | committed

pub type Import {
  pub readonly id: ImportId,
  pub readonly layout: Frozen<Layout>,  // Shared, since LIST and the quotas copy each import.
  pub readonly allowance: Size,         // How many rejected rows a commit may leave out.
  pub readonly phase: Phase = :receiving,
  pub readonly received: Size = 0,  // How many of the file's bytes have been read.
  pub readonly checksum: u32 = 0,   // The CRC-32 of those bytes.
  pub readonly awaits_header: Bool,
  pub readonly accepted: Size = 0,
  pub readonly rejected: Size = 0,
  pub readonly replaced_bytes: Size = 0,
  pub readonly serial: Serial = 0,
}
  // **Allowance.** No table is committed with more rejected rows than its import allows.
  claim @phase is not :committed or @rejected <= @allowance

pub Import is store.Row

pub fn Import.new(id: ImportId, serial: Serial, layout: Layout, allowance: Size) -> Import {
  Import { id, serial, layout: Frozen.of(layout), allowance, awaits_header: layout.has_header }
}

// How much of its customer's quota this takes.
pub fn Import.room_used(self) -> Int {
  claim result == @room()

  @received + @replaced_bytes + row_overhead * (@accepted + @rejected)
}

// ## Receiving the file

// `checksum` is the CRC-32 of the file from its start to the end of this chunk. So it shows both
// that the chunk is whole, and that it continues the same file.
pub data Chunk { offset: Size, bytes: List<u8>, checksum: u32 }

pub fn Chunk.end(self) -> Int { @offset + @bytes.size }

// Returns the file's next bytes in a chunk, up to `max_lines` line endings. What was received
// before is skipped, so a chunk can safely be sent again.
pub fn Import.next_part(self, chunk: Chunk, max_lines: Size) -> [u8] fails Refusal {
  from chunk

  // **Chunks.** The bytes that are used come next in the file, and passed the chunk's checksum.
  claim if succeeds and not result.is_empty() {
    fresh = chunk.bytes[@received - chunk.offset..]
    result.is_prefix_of(fresh) and crc.crc32(@checksum, fresh) == chunk.checksum
  }

  claim if fails reason {
    @part_to_take(chunk, max_lines) fails reason
  } else {
    succeeds and @part_to_take(chunk, max_lines) returns part and result == part
  }

  // A good chunk with something new in it always has a part to read.
  claim if @phase is :receiving and chunk.offset <= @received < chunk.end() and max_lines > 0 {
    if crc.crc32(@checksum, chunk.bytes[@received - chunk.offset..]) == chunk.checksum {
      succeeds and not result.is_empty()
    }
  }

  if chunk.offset > @received { fail Refusal.gap }
  if chunk.end() < @received { return [] }

  unread = chunk.bytes[@received - chunk.offset..]
  if @phase is not :receiving and not unread.is_empty() { fail Refusal.ended }
  if crc.crc32(@checksum, unread) != chunk.checksum { fail Refusal.checksum }
  first_lines(unread, max_lines)
}

pub fn Import.receive(edit self, bytes: [u8]) {
  // The size and the checksum go on covering every byte that has been used.
  claim self == Import { ..old self, received: @received, checksum: @checksum }
    and @received == old @received + bytes.size
    and @checksum == crc.crc32(old @checksum, bytes)

  @received += bytes.size
  @checksum = crc.crc32(@checksum, bytes)
}

fn first_lines(bytes: [u8], count: Size) -> [u8] {
  claim result == up_to_line_end(bytes, count)

  var seen = 0
  for at, byte in bytes {
    invariant seen == bytes[..at].count_of('\n')
      and every done in 0..at { bytes[..done].count_of('\n') != count }

    if seen == count { return bytes[..at] }
    if byte == '\n' { seen += 1 }
  }

  bytes
}

pub fn Import.check_whole_file(self, size: Size, checksum: u32) fails Refusal {
  if size != @received { fail Refusal.size }
  if checksum != @checksum { fail Refusal.checksum }
}

pub fn Import.end_file(edit self) fails Refusal {
  if @awaits_header { fail Refusal.header }
  if @phase is :receiving { @phase = :correcting }
}

// ## Counting rows

pub fn Import.read_header(edit self, row: [u8]) fails Refusal {
  if not @layout.is_header(row) { fail Refusal.header }
  @awaits_header = false
}

// A file whose first line never ends, as when its lines end in a bare CR, is refused as soon as
// that line is too long for a header, and not when all of the file has been sent.
pub fn Import.check_header_can_come(self) fails Refusal {
  if @awaits_header and @received > splitter.max_line_size { fail Refusal.header }
}

// Rows are numbered as in a spreadsheet, where a header is row 1.
pub fn Import.next_row_number(self) -> Size {
  @accepted + @rejected + if @layout.has_header { 2 } else { 1 }
}

// With the header, if that has been read.
pub fn Import.rows_so_far(self) -> Int {
  if @awaits_header { 0 } else { @next_row_number() - 1 }
}

pub fn Import.count_row(edit self, is_accepted: Bool) {
  require @phase is :receiving

  if is_accepted { @accepted += 1 } else { @rejected += 1 }
}

// ## Correcting and committing

// Replacements wait for the end of the file. One that came earlier could take a unique key from a
// row that's still to come, and the outcome would then depend on where the upload was interrupted.
fn Import.check_is_correcting(self) fails Refusal {
  match @phase {
    :receiving => fail Refusal.not_ended
    :correcting => {}
    :committed => fail Refusal.committed
  }
}

pub fn Import.count_replacement(edit self, size: Size) fails Refusal {
  @check_is_correcting()
  if @rejected == 0 { fail Refusal.not_rejected }
  @replaced_bytes += size
  @rejected -= 1
  @accepted += 1
}

// A committed table's rows are already published, so its allowance has to go on covering the rest.
pub fn Import.allow(edit self, allowance: Size) fails Refusal {
  if @phase is :committed and @rejected > allowance { fail Refusal.committed }
  @allowance = allowance
}

pub fn Import.commit(edit self) fails Refusal {
  // It's committed exactly when the file has ended and few enough errors remain.
  claim succeeds == (old @phase is not :receiving and old @rejected <= old @allowance)
  claim self == if succeeds { Import { ..old self, phase: :committed } } else { old self }

  if @phase is :receiving { fail Refusal.not_ended }
  if @rejected > @allowance { fail Refusal.over_allowance }
  @phase = :committed
}

// ## For claims

// What `next_part` takes from a chunk, or why it refuses it.
pub spec fn Import.part_to_take(self, chunk: Chunk, max_lines: Size) -> [u8] fails Refusal {
  if chunk.offset > @received { fail :gap }
  if chunk.offset + chunk.bytes.size < @received { return [] }

  unread = chunk.bytes[@received - chunk.offset..]
  if @phase is not :receiving and unread.size > 0 { fail :ended }
  if crc.crc32_of(@checksum, unread) != chunk.checksum { fail :checksum }
  up_to_line_end(unread, max_lines)
}

spec fn up_to_line_end(bytes: [u8], count: Size) -> [u8] {
  claim result.is_prefix_of(bytes) and if bytes.size > 0 and count > 0 { result.size > 0 }

  bytes[
    ..range_list(0, bytes.size).find_where(at => bytes[..at].count_of('\n') == count)
      else bytes.size
  ]
}

pub spec fn Import.room(self) -> Int { @received + @replaced_bytes + 64 * (@accepted + @rejected) }

// The same in all but its id, which clients don't see.
pub spec fn Import.is_like(self, other: Import) -> Bool { self == Import { ..other, id: @id } }

pub spec fn Import.differs_only_in_allowance(self, was: Import) -> Bool {
  self == Import { ..was, allowance: @allowance }
}

// It's `was`, after a replacement of this size.
pub spec fn Import.has_replaced(self, was: Import, size: Int) -> Bool {
  self
      == Import { ..was, accepted: @accepted, rejected: @rejected, replaced_bytes: @replaced_bytes }
    and @accepted == was.accepted + 1
    and @rejected == was.rejected - 1
    and @replaced_bytes == was.replaced_bytes + size
}
