// Checks that a question about a few small lists is about as quick however large the rest is, by
// asking it of two diagrams that only differ in that.
import random
import venn { Query, Venn }
import ../tests/queries { draw_query }
import ./helpers/timing { best_batch_time }

// The first lists are small, the next are large, and the many others give the large ones' keys
// regions of their own.
const small_count = 3
const named_count = 7

fn diagram_of(people: Size) -> Venn<Int, Int> {
  var rng = random.new(1)
  numbers = List.filled_by(people, number => number)
  small = List.filled_by(small_count, _ => List.filled_by(20, _ => rng.below(100)))
  large =
    List.filled_by(named_count - small_count, at => { numbers.filter(_ => rng.below(at + 1) == 0) })

  venn.split(small + large + numbers.map(number => [number].list()), number => number)
}

data Diagrams { modest: Venn<Int, Int>, huge: Venn<Int, Int> }

// The huge diagram is 200 times as large, so a call that looks through it is far over the limit.
fn Diagrams.expect_alike<R: Owned, E>(self, title: Str, ask: fn(Venn<Int, Int>) -> R fails E)
    fails E {
  // A busy machine can hold up all the tries that are made within a few milliseconds.
  for _ in 0..5 {
    if best_batch_time(() => ask(@huge)) <= best_batch_time(() => ask(@modest)) * 10 + 10us {
      return
    }

    _ = Timer.sleep(100ms)
  }

  panic("{title} took over 10 times as long once the rest had grown")
}

// Whether the query is true of someone who's on the lists whose bits are set.
fn is_true(query: Query, bits: Int) -> Bool {
  match query {
    :in_list(list) => ((bits >> list) & 1) == 1
    :all_of(parts) => parts.all(part => is_true(part, bits))
    :any_of(parts) => parts.any(part => is_true(part, bits))
    :negated(part) => not is_true(part, bits)
  }
}

// Whether nobody could match without being on a small list, whichever large ones they're on.
fn is_confined(query: Query) -> Bool {
  List
    .filled_by(1 << (named_count - small_count), large => large << small_count)
    .all(bits => not is_true(query, bits))
}

fn main() {
  diagrams = Diagrams { modest: diagram_of(2_000), huge: diagram_of(400_000) }
  var rng = random.new(2)
  queries = List.filled_by(2_000, _ => draw_query(edit rng, named_count, min_parts: 2, depth: 4))
  for query in queries.filter(is_confined) {
    diagrams.expect_alike("the count of {query}", diagram => diagram.count_matching(query))
    diagrams.expect_alike("the items of {query}", diagram => diagram.items_matching(query))
  }

  // Each call that takes two lists is tried with a small one on either side.
  for small in 0..small_count {
    for other in 0..named_count {
      for (a, b) in [(small, other), (other, small)] {
        diagrams.expect_alike("the overlap of {a} and {b}", diagram => diagram.overlap(a, b))
        diagrams.expect_alike("whether {a} is within {b}", diagram => diagram.is_within(a, b))
      }
    }
  }

  // So is each other call that's about small lists or their keys alone, and has a short answer.
  choices: List<List<Size>> = [[], [0], [2, 0], [1, 2, 0]]
  for chosen in choices {
    diagrams.expect_alike("choosing {chosen}", diagram => diagram.select(chosen))
  }

  diagrams.expect_alike("a count", diagram => diagram.distinct_count(0))
  diagrams.expect_alike("redundancy", diagram => diagram.is_redundant(0))
  diagrams.expect_alike("a key", diagram => (diagram.lists_of(0).size, diagram.item(0) is none))
}
