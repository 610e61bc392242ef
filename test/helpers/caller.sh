# Helps a script to release programs that add this package, as a user would.
#
# proofs/README.md says why such a release can fail when this folder's proofs pass. Each takes up to
# a minute, so the scripts in test/ try one program of each kind, and slow/releases.sh tries the rest.
set -eu

package=$(pwd)
callers=$(mktemp -d)
trap 'rm -rf "$callers"' EXIT

# Usage: PROGRAM | expect_release OUTPUT
# Releases the program as a new project's only file, runs it, and checks what it prints.
expect_release() (
  enter_new_project
  release
  expect_output "$1"
)

# Makes a project that adds the package, with the standard input as its only file, and goes there.
enter_new_project() {
  project=$(mktemp -d "$callers/XXXXXX")/caller
  stet new "$project" tool empty >/dev/null </dev/null
  cd "$project"
  tee src/main.stet
  stet add "$package" team/venn
}

# A user doesn't have this machine's cache of proofs. `nice` spares the scripts that time calls.
release() {
  nice stet release --fresh
}

expect_output() {
  printed=$(out/main)
  if [ "$printed" != "$1" ]; then
    printf 'the program printed\n%s\nin place of\n%s\n' "$printed" "$1"
    exit 1
  fi
}

# Usage: readme_block LANGUAGE NUMBER, which prints that one of the README's blocks in the language.
readme_block() {
  awk -v fence="\`\`\`$1" -v wanted="$2" \
    '/^```/ { on = ($0 == fence && ++count == wanted); next } on' README.md
}

# Usage: readme_examples [NUMBER...]
# Releases the README's first example, with each of these later ones added at the end of its main. It
# has to print what the README shows below them.
readme_examples() {
  shown=$(for number in 1 "$@"; do readme_block text "$number"; done)
  {
    readme_block stet 1 | sed '$d'
    for number in "$@"; do echo; readme_block stet "$number"; done
    echo "}"
  } | expect_release "$shown"
}

# Usage: claimed_plan KEY, which is an expression that makes a key from `number`.
claimed_plan() {
  expect_release "[1]" <<END
import team/venn { PlanRequest }

fn lists_to_retire(lists: [List<Int>], candidates: List<Size>) -> List<Size> {
  claim if succeeds {
    every list in result { candidates.has(list) }
  }

  diagram = venn.split(lists, number => $1)
  diagram.plan(PlanRequest { candidates, aim: :in_my_order }).retired.map(retired => retired.list)
}

fn main() { Console.print("{lists_to_retire([[1, 2], [2], [3]], [1, 2])}") }
END
}

# Usage: every_call KEY [CLAIM], where KEY is an expression that makes a key from `number`.
every_call() {
  every_call_program "$@" | expect_release "$every_call_output"
}

every_call_output="2 keys, and 1 retired"

every_call_program() {
  cat <<END
import team/venn { PlanRequest, Query }

data Entry { number: Int }

fn ask_everything(lists: [List<Entry>], query: Query, request: PlanRequest) -> Text {
  require lists.size >= 2
  ${2:-}

  diagram = venn.split(lists, (Entry { number }) => $1).select([1, 0])
  for region in diagram.regions {
    for key in region.keys { _ = (region.involves(0), diagram.lists_of(key), diagram.item(key)) }
  }

  _ = (diagram.distinct_count(0), diagram.overlap(0, 1), diagram.overlaps_with(0))
  _ = (diagram.overlaps(), diagram.is_within(0, 1), diagram.containments())
  _ = (diagram.is_redundant(0), diagram.redundant_lists(), diagram.keys_in_at_least(2))
  _ = (diagram.items_matching(query), diagram.count_matching(query))
  "{diagram.key_count()} keys, and {diagram.plan(request).retired.size} retired"
}

fn main() {
  (one, two) = (Entry { number: 1 }, Entry { number: 2 })
  request = PlanRequest { candidates: [0, 1], aim: :as_many_as_possible }
  Console.print(ask_everything([[one], [one, two]], :in_list(0), request))
}
END
}

# Usage: chosen_rows CELL FIRST SECOND, where the last two are rows whose cells have the type CELL.
chosen_rows() {
  expect_release "2" <<END
import team/venn

fn main() {
  lists: List<List<List<$1>>> = [[$2], [$2, $3]]
  Console.print("{venn.split(lists, row => row).select([1]).key_count()}")
}
END
}

# Usage: planned_rows CELL FIRST SECOND, as for chosen_rows.
planned_rows() {
  expect_release "2 keys; retires [0]; keeps [1] for both rows: true" <<END
import team/venn { PlanRequest }

fn main() {
  lists: List<List<List<$1>>> = [[$2], [$2, $3]]
  diagram = venn.split(lists, row => row)
  plan = diagram.plan(PlanRequest { candidates: [0, 1], aim: :as_many_as_possible })
  count = diagram.select([1]).key_count()
  (retired, kept) = (plan.retired.map(each => each.list), plan.kept.map(each => each.list))
  has_both = plan.kept[0].keys == lists[1]
  Console.print("{count} keys; retires {retired}; keeps {kept} for both rows: {has_both}")
}
END
}
