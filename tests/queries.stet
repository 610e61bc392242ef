// Makes random queries, for the tests here and the scripts in test/.
import random
import venn { Query }

// Returns a query about the first `list_count` lists, nested no deeper than `depth`. Each "and" and
// each "or" has from `min_parts` to three parts.
pub fn draw_query(edit rng: random.Rng, list_count: Size, min_parts: Size, depth: Size) -> Query {
  decreases depth

  if depth == 0 { return :in_list(rng.below(list_count)) }

  // allow(deep-input): The depth starts small, and each call has one less.
  match rng.below(6) {
    0 => :in_list(rng.below(list_count))
    1 => :negated(draw_query(edit rng, list_count, min_parts, depth - 1))
    kind => {
      parts = List.filled_by(
        min_parts + rng.below(4 - min_parts),
        _ => draw_query(edit rng, list_count, min_parts, depth - 1),
      )
      if kind <= 3 { :all_of(parts) } else { :any_of(parts) }
    }
  }
}
