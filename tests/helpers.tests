// The diagrams that several files of tests start from, and short ways to write what they expect.
import venn { Kept, Retired, Share, Venn }

pub fn words(text: Str) -> List<Text> { text.words().map(word => Text(word)) }

// Splits lists that are written as words, whose keys are those words in lower case.
pub fn of_words(lists: [Str]) -> Venn<Text, Text> {
  venn.split(lists.map(words), word => word.lower_ascii())
}

// The nine mailing lists of demo/main.stet.
pub fn demo_lists() -> Venn<Text, Text> {
  of_words([
    "ann bob cy dee eve",  // 0 staff
    "bob cy dee cy",       // 1 engineering
    "Eve fay",             // 2 design
    "cy dee",              // 3 on_call
    "ann bob",             // 4 managers
    "ann eve fay gus",     // 5 social
    "hal ida jo",          // 6 customers
    "ida dee kit",         // 7 beta
    "jo lee",              // 8 opted_out
  ])
}

// Splits the lists, and after them `rest` more that each have a key of their own. With a rest of
// 1,000, the first lists are small enough for the package to take its shortcuts.
pub fn with_rest(lists: [Str], rest: Size) -> Venn<Text, Text> {
  others = List.filled_by(rest, at => "{at}")
  of_words(lists.list() + others.map(other => other[..]))
}

// Five short lists, with their keys in different orders, a key that's spelled two ways, and an
// empty list.
pub fn letters(rest: Size) -> Venn<Text, Text> {
  with_rest(["d B a c", "c a b d e", "d a", "e", ""], rest)
}

pub fn up_to(count: Size) -> List<Size> { List.filled_by(count, at => at) }

pub fn kept(list: Size, keys: Str) -> Kept<Text> { Kept { list, keys: words(keys) } }

// Each of `remaining` is a list, and how many keys it takes.
pub fn retired(list: Size, remaining: [(Size, Int)], let_go: Int = 0) -> Retired {
  Retired { list, remaining: remaining.map(((heir, count)) => Share { list: heir, count }), let_go }
}
