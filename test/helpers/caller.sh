# Helps a script to release programs that add this package, as a user would.
#
# Such a program proves the package's claims again, for its own types and without proofs/found/. So
# a proof can pass in this folder and still stop a user's release. Each release takes up to a
# minute, so the scripts in test/ try one program of each kind, and slow/releases.sh tries the rest.
set -eu

package=$(pwd)
callers=$(mktemp -d)
trap 'rm -rf "$callers"' EXIT

# Usage: PROGRAM | expect_release OUTPUT
# Releases the program as a new project's only file, runs it, and checks what it prints.
expect_release() (
  project=$(mktemp -d "$callers/XXXXXX")/caller
  stet new "$project" tool empty >/dev/null </dev/null
  cd "$project"
  tee src/main.stet
  stet add "$package" team/venn

  # A user doesn't have this machine's cache of proofs. `nice` spares the scripts that time calls.
  nice stet release --fresh
  printed=$(out/main)
  if [ "$printed" != "$1" ]; then
    printf 'the program printed\n%s\nin place of\n%s\n' "$printed" "$1"
    exit 1
  fi
)

# Usage: example NUMBER, which prints that example from the README.
example() {
  awk -v wanted="$1" '/^```/ { on = ($0 == "```stet" && ++count == wanted); next } on' README.md
}

first_output="[0, 1]
1
[1]
ann@x.org
bob@x.org
[1]
ann@x.org bob@x.org cy@x.org"

# Usage: claimed_plan KEY, which is an expression that makes a key from `number`.
claimed_plan() {
  expect_release "[1]" <<END
import team/venn { PlanRequest }

fn lists_to_retire(lists: [List<Int>], candidates: List<Size>) -> List<Size> {
  claim if succeeds {
    every list in result { candidates.has(list) }
  }

  diagram = venn.split(lists, number => $1)
  diagram.plan(PlanRequest { candidates, aim: :in_my_order }).retired.map(retired => retired.list)
}

fn main() { Console.print("{lists_to_retire([[1, 2], [2], [3]], [1, 2])}") }
END
}
