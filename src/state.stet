// The stored data, and the changes that can be made to it. A change that fails is discarded whole.
import server/saved_state
import server/store
import ./imports { Import, ImportId }
import ./layout { Layout }
import ./refusal { Refusal }

// Each customer has their own names for imports.
pub data Name { customer: Text, title: Text }

pub Name is Ordered

pub type State { imports: store.Table<Name, Import> = store.Table(), imports_begun: Int = 0 }

pub State is store.Tables

pub const database = saved_state.Database<State>.new()

pub State is saved_state.Stored {
  fn rules(_before: State, _after: State, edit _tx: saved_state.Tx) {}
}

pub fn State.find(self, name: Name) -> Import { @imports.get(name) else fail Refusal.missing }

// Repeating this returns the same import, as far as it has got.
pub fn State.begin(edit self, name: Name, layout: Layout, allowance: Size) -> Import {
  if @imports.get(name) is some(existing) {
    if existing.layout != layout or existing.allowance != allowance { fail Refusal.exists }
    return existing
  }

  @imports_begun += 1
  begun = Import(ImportId(@imports_begun), layout, allowance)
  @imports.insert(name, begun)
  begun
}
