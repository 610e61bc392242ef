// The definitions that claims all over the package are written in. Those that are about just one
// job are at the end of its file. None of this is compiled.

part of venn

pub spec fn is_ascending(numbers: [Int]) -> Bool {
  every j in 0..numbers.size {
    every i in 0..j { numbers[i] < numbers[j] }
  }
}

pub spec fn all_exist(chosen: [Int], list_count: Int) -> Bool {
  every list in chosen { 0 <= list < list_count }
}

// The positions of the lists that have this key.
pub spec fn lists_with<K: Exact + Equal>(source: [List<K>], key: K) -> [Int] {
  claim is_ascending(result)
  claim result.size == source.count(keys => keys.has(key))
  claim every list in result { 0 <= list < source.size and source[list].has(key) }
  claim every list in 0..source.size { result.has(list) == source[list].has(key) }

  last = source.last() else return []
  lists_with(source[..source.size - 1], key) + if last.has(key) { [source.size - 1] } else { [] }
}

// Each different key of all the lists, once, in the diagram's order.
pub spec fn Venn.all_keys(self) -> [K] {
  claim result.all_distinct(key => key)
  claim every key: K { result.has(key) == @source.any(keys => keys.has(key)) }

  @members.keys()
}

// The first of each different key, in their order.
pub spec fn distinct<K: Exact + Equal>(keys: [K]) -> [K] {
  claim result.all_distinct(key => key)
  claim every key in keys { result.has(key) }
  claim every key in result { keys.has(key) }

  last = keys.last() else return []
  before = keys[..keys.size - 1]
  distinct(before) + if before.has(last) { [] } else { [last] }
}
