test "either form holds what a plain list does" (edits: List<(u8, u8)>, is_sparse: Bool) {
  var values = PositionMap.new(256, List<u8>(), is_sparse), plain = List.filled(256, List<u8>())
  for (at, number) in edits {
    values.entry(at).push(number)
    plain[at].push(number)
  }

  for at, expected in plain { expect values.entry(at) == expected }
}
