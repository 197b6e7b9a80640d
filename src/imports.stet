// One import's progress. Other modules can't write its fields.
import server/store
import ./layout { Layout }

// An id is never used twice, though a name may be. Clients don't see ids.
pub type ImportId = distinct Int

pub type Phase = receiving | correcting | committed

pub type Import {
  pub readonly id: ImportId,
  pub readonly layout: Layout,
  pub readonly allowance: Size,  // How many rejected rows a commit may leave out.
  pub readonly phase: Phase = :receiving,
  pub readonly received: Size = 0,  // How many of the file's bytes have been read.
  pub readonly checksum: u32 = 0,   // The CRC-32 of those bytes.
  pub readonly accepted: Size = 0,
  pub readonly rejected: Size = 0,
}

pub Import is store.Row

pub fn Import.new(id: ImportId, layout: Layout, allowance: Size) -> Import {
  Import { id, layout, allowance }
}
