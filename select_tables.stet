// The two tables that `select` fills in as it works. Each has a form for a small choice and one for
// a large choice, because neither suits both. A List with an entry for every list or every region
// takes time to make, so choosing two small lists would get slower as the rest grew. But hashing
// most of them, for a Set or a Map, can take longer than all of `split` did.

part of venn

// The lists that a choice has named so far.
type Named = sparse(Set<Size>) | dense(List<Bool>)

fn Named.new(chosen_count: Size, list_count: Size) -> Named {
  if chosen_count >= few_of(list_count) { return :dense(List.filled(list_count, false)) }

  var lists = Set<Size>()
  lists.reserve(chosen_count)
  :sparse(lists)
}

// Adds the list, and returns whether it's new.
fn Named.add(edit self, list: Size, list_count: ProofOnly<Size>) -> Bool {
  proved require @fits(list_count) and list < list_count

  claim never panics
  claim @fits(list_count)
  claim result == not (old self).has(list)
  claim every other in 0..list_count { @has(other) == (other == list or (old self).has(other)) }

  match edit self {
    :sparse(lists) => lists.add(list)
    :dense(is_named) => not replace(edit is_named[list], true)
  }
}

// For each region, the places that its lists have in a choice, in ascending order. Those are the
// lists that its keys are on in the new diagram. `sparse` leaves out the regions that have none.
type Places = sparse(Map<Size, List<Size>>) | dense(List<List<Size>>)

fn Places.new(region_count: Size, is_sparse: Bool) -> Places {
  if is_sparse { :sparse(Map()) } else { :dense(List.filled(region_count, List<Size>())) }
}

fn Places.add(edit self, region: Size, place: Size, region_count: ProofOnly<Size>) {
  proved require @fits(region_count) and region < region_count

  claim never panics
  claim @fits(region_count)
  claim every at in 0..region_count {
    @of(at) == (old self).of(at) + if at == region { [place] } else { [] }
  }

  match edit self {
    :sparse(by_region) => by_region.get_or_insert(region, []).push(place)
    :dense(by_region) => by_region[region].push(place)
  }
}
