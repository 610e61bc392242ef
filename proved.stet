// What must never go wrong for a user, stated on their own lists and on what the package returns.
// This file is only here for its proofs, and users can't import it.
import ./venn { Query, Venn }

fn split(lists: [List<Text>]) -> Venn<Text, Text> {
  claim never panics
  claim terminates
  claim result.source == lists
  claim every email: Text {
    if result.item(email) is some(item) { item == email }
  }

  venn.split(lists, email => email)
}

// Everyone is in exactly one region, once, and it names exactly the lists that they're on.
pub proof fn one_region_each(lists: [List<Text>], email: Text) {
  spec regions = split(lists).regions

  claim regions.count(region => region.keys.has(email)) == Int(lists.any(list => list.has(email)))
  claim every region in regions { region.keys.all_distinct(key => key) }
  claim every region in regions {
    if region.keys.has(email) {
      every at, list in lists { region.lists.has(at) == list.has(email) }
    }
  }

  venn.one_region_for(split(lists), email)
}

// Lists with the same people give each of them the same memberships, whatever they repeat.
pub proof fn repeats_do_not_count(lists: [List<Text>], repeated: [List<Text>], email: Text) {
  require repeated.size == lists.size
  require every at, list in lists { repeated[at].has(email) == list.has(email) }

  claim split(repeated).lists_of(email) == split(lists).lists_of(email)

  same_lists(repeated, lists, email)
}

// Dropping a redundant list loses nobody, and dropping any other list loses somebody.
pub proof fn dropping_a_list(lists: [List<Text>], dropped: Size) {
  require dropped < lists.size

  claim split(lists).is_redundant(dropped) == every email in lists[dropped] {
    any at, list in lists { at != dropped and list.has(email) }
  }
}

// Whatever else is asked for, nobody on a list that's ruled out is returned, and nobody is returned
// twice.
pub proof fn opting_out_is_honored(lists: [List<Text>], wanted: Query, opted_out: Size) {
  require opted_out < lists.size

  claim if split(lists)
      .items_matching(:all_of([wanted, :negated(:in_list(opted_out))])) returns emails {
    emails.all_distinct(email => email)
      and every email in emails { not lists[opted_out].has(email) }
  }

  spec query: Query = :all_of([wanted, :negated(:in_list(opted_out))])
  prove if split(lists).items_matching(query) returns emails {
    emails == split(lists).keys_matching(query)
  }

  prove every email in split(lists).keys_matching(query) {
    Query.negated(:in_list(opted_out)).holds(venn.lists_with(lists, email))
  }
}

proof fn same_lists(first: [List<Text>], second: [List<Text>], email: Text) {
  require first.size == second.size
  require every at, list in second { first[at].has(email) == list.has(email) }
  claim venn.lists_with(first, email) == venn.lists_with(second, email)

  if first.size > 0 {
    same_lists(first[..first.size - 1], second[..second.size - 1], email)
  }
}
