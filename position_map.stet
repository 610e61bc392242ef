// Keeps a value for each position below some size, such as for each of a diagram's regions.
//
// Neither a Map nor a List suits every `select`. A List takes time to fill however few positions
// are used, so choosing two small lists would get slower as the rest grew. But if most positions
// are used, hashing them for a Map takes longer than all of `split` did.

// A position that hasn't been edited has the blank value. `sparse` only stores the others.
pub type PositionMap<V: Copy + Owned> = sparse(Map<Size, V>, V) | dense(List<V>)

pub fn PositionMap.new(size: Size, take blank: V, is_sparse: Bool) -> PositionMap<V> {
  if is_sparse { :sparse(Map(), blank) } else { :dense(List.filled(size, blank)) }
}

// Returns the position's value, to be edited. It's inlined because it's called in tight loops.
pub inline fn PositionMap.entry(edit self, at: Size) -> edit V {
  match edit self {
    :sparse(values, blank) => values.get_or_insert(at, blank)
    :dense(values) => values[at]
  }
}

// Claims about a PositionMap are written in terms of these definitions, which are never compiled.

// Whether every position below `size` can be used.
pub spec fn PositionMap.has_room_for(self, size: Int) -> Bool {
  if self is :dense(values) { values.size == size } else { true }
}

// The value at a position.
pub spec fn PositionMap.value(self, at: Int) -> V {
  require if self is :dense(values) { 0 <= at < values.size }

  match self {
    :sparse(values, blank) => values.get(at) else blank
    :dense(values) => values[at]
  }
}
