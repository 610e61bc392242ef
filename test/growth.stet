// Checks that a question with a short answer stays quick when there are very many lists.
import venn

const list_count = 100_000

fn time_of<R: Owned, E>(work: fn() -> R fails E) -> Duration fails E {
  start = Clock.monotonic()
  _ = work()
  Clock.monotonic() - start
}

// The limit comes from how long `split` took, so that it suits any machine. A call that's in
// proportion to the lists is far under it, and one that tries every pair of them is far over.
fn expect_quick<R: Owned, E>(title: Str, split_time: Duration, work: fn() -> R fails E) fails E {
  // A busy machine can hold up any one try.
  for _ in 0..3 {
    if time_of(work) <= split_time * 20 { return }
  }

  panic("{title} took over 20 times as long as split, which took {split_time.ms()} ms")
}

fn main() {
  lists = List.filled_by(list_count, list => List.filled(1, list))
  split_time = time_of(() => venn.split(lists, number => number))
  diagram = venn.split(lists, number => number)
  expect_quick("overlaps", split_time, () => diagram.overlaps())
  expect_quick("containments", split_time, () => diagram.containments())
}
