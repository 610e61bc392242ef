// Splits the items of many lists into regions, by exactly which lists contain them.
//
// A list is known by its position among those that were given to `split`. Keys and regions come in
// the order in which they first appear, reading the lists from the first to the last. A diagram
// from `select` numbers its lists afresh, and its keys keep the order that they had.

pub module

// This file has the diagram itself. Each of these has one job, with its public types and calls.
part plan, query, reports, select, split

// These serve those jobs, as does the module retire.stet.
part definitions, keys, lemmas, select_tables

// These have the private lemmas. Read proofs/README.md before you edit any claim or proof.
part proofs/keys, proofs/plan, proofs/query, proofs/reports, proofs/select, proofs/split
part proofs/venn

// The keys that are in all of `lists`, and in no other list.
pub type Region<K: Key + Owned> {
  pub readonly lists: List<Size>,  // These are in ascending order.
  pub readonly keys: List<K>,
}
  claim is_ascending(@lists)

// The first item that had some key, and the position of that key's region.
type Member<T: Owned> { item: T, region: Size }

// Which keys are in which lists. It holds its own copies, and never changes once it's made.
pub type Venn<K: Key + Copy + Owned, T: Copy + Owned> {
  pub readonly list_count: Size,
  pub readonly regions: List<Region<K>>,
  members: Map<K, Member<T>>,
  involving: List<List<Size>>,  // For each list, the positions of the regions that involve it.
  pub readonly source: ProofOnly<List<List<K>>>,  // The key of each item in each list.
}
  claim @source.size == @list_count
  // A key is known exactly when some list has it, and it refers to the region for its lists.
  claim every key: K { @members.has(key) == (lists_with(@source, key).size > 0) }
  claim every keys in @source {
    every key in keys { @members.keys().has(key) }
  }
  claim every key, member in @members {
    member.region < @regions.size and @regions[member.region].lists == lists_with(@source, key)
  }
  // A region has all of the keys that are in exactly its lists, and has at least one.
  claim every region in @regions {
    region.keys.size > 0
      and region.keys == @members.keys().filter(key => lists_with(@source, key) == region.lists)
  }
  claim @regions.all_distinct(region => region.lists)
  // Regions are in the order of their first keys. `split` and `select` each claim the keys' order.
  claim @regions.map(region => region.lists)
    == distinct(@members.keys().map(key => lists_with(@source, key)))
  claim @involving.size == @list_count
  claim every list, positions in @involving { positions == regions_with(@regions, list) }

// A query, a request for a plan or a choice of lists named a list that the diagram doesn't have.
pub data NoSuchList { list: Size, list_count: Size }

NoSuchList is Shown {
  fn text(self) -> Text {
    "there is no list {@list}; lists count from 0 and the number of them is {@list_count}"
  }
}

fn check_exists(list: Size, list_count: Size) fails NoSuchList {
  if list >= list_count { fail NoSuchList { list, list_count } }
}

// Returns whether this region's keys are in the list, which is false for one that doesn't exist.
pub fn Region.involves(self, list: Size) -> Bool {
  claim never panics
  claim terminates
  claim result == @lists.has(list)

  @lists.get(@lists.partition_point(other => other < list)) == list
}

// Returns how many different keys there are in all the lists together.
pub fn Venn.key_count(self) -> Size {
  claim never panics
  claim terminates
  claim result == @all_keys().size

  @members.size
}

// Returns the lists that have this key, in ascending order. There are none for an unknown key.
pub fn Venn.lists_of(self, key: K) -> [Size] {
  from self

  claim never panics
  claim terminates
  claim result == lists_with(@source, key)

  member = @members.get(key) else return []
  @regions[member.region].lists
}

// Returns the first item that had this key, in any of the lists that were split.
pub fn Venn.item(self, key: K) -> read T? {
  from self

  claim never panics
  claim terminates
  claim (result is not none) == @all_keys().has(key)

  (try @members.get(key)).item
}
