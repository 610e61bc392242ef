// The lemmas and private definitions that the proofs in select.stet use. None of this is compiled.

part of venn

// The places in `chosen` that have one of these lists.
spec fn places_in(chosen: [Int], lists: [Int]) -> [Int] {
  claim (result.size > 0) == any list in chosen { lists.has(list) }

  last = chosen.last() else return []
  places_in(chosen[..chosen.size - 1], lists) + if lists.has(last) { [chosen.size - 1] } else { [] }
}

// The same keys, each taken from `known`.
spec fn looked_up<K: Exact + Equal>(keys: [K], known: [K]) -> [K] {
  require every key in keys { known.has(key) }

  claim result == keys

  keys.map(key => known[known.find_where(each => each == key) else 0])
}

// A key's lists in the new diagram are the places of the lists that it had.
proof fn places_of_key<K: Exact + Equal>(source: [List<K>], chosen: [Int], key: K) {
  require all_exist(chosen, source.size)
  claim lists_with(picked(source, chosen), key) == places_in(chosen, lists_with(source, key))

  if chosen.size > 0 { places_of_key(source, chosen[..chosen.size - 1], key) }
}

proof fn filter_one_more<K: Exact + Equal>(keys: [K], done: Int, test: fn(K) -> Bool) {
  require 0 <= done < keys.size, keys.all_distinct(key => key)
  claim keys[..done + 1].filter(test)
    == keys[..done].filter(test) + if test(keys[done]) { [keys[done]] } else { [] }
  claim not keys[..done].filter(test).has(keys[done])
}
