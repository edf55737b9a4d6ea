// The positions of a scan that a person couldn't read.

import ./scans { Position }

// They're kept by field, so that clearing one field's takes no longer for the others'. A field
// without marks has no entry, so that the same marks are always equal.
pub type Marks { indexes: Map<Text, Set<Size>> }

Marks is Equal

pub fn Marks.new() -> Marks { Marks { indexes: Map() } }

pub fn Marks.has(self, position: Position) -> Bool {
  @indexes.get(position.field) is some(marked) and marked.has(position.index)
}

pub fn Marks.add(edit self, position: Position) {
  @indexes.get_or_insert(position.field, Set()).add(position.index)
}

pub fn Marks.clear_at(edit self, position: Position) {
  edit marked = @indexes.get(position.field) else return
  marked.swap_remove(position.index)
  if marked.is_empty() { @clear_field(position.field) }
}

pub fn Marks.clear_field(edit self, field: Str) { _ = @indexes.swap_remove(field) }
