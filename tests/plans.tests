// Plans on lists that are small enough to check by hand: both aims, references, ties and refusals.
import venn { Aim, CandidateIsReference, NoSuchList, Plan, PlanRequest, TooManyContested, Venn }
import ./helpers { demo_lists, kept, of_words, retired, up_to }

fn retired_lists(plan: Plan<Text, Text>) -> List<Size> { plan.retired.map(each => each.list) }

test "in my order, each candidate goes if that's safe after those before it" {
  plan = demo_lists().plan(PlanRequest { candidates: up_to(8), references: [8], aim: :in_my_order })
  expect plan.let_go.is_empty()
  expect plan.retired
    == [retired(0, [(3, 2), (4, 2), (5, 1)]), retired(1, [(3, 2), (4, 1)]), retired(2, [(5, 2)])]
  expect plan.kept
    == [kept(3, "cy"), kept(4, "bob"), kept(5, "eve fay gus"), kept(6, "hal jo"), kept(7, "kit")]
}

test "as many as possible can go further, by keeping an earlier candidate" {
  request = PlanRequest { candidates: up_to(8), references: [8], aim: :as_many_as_possible }
  plan = demo_lists().plan(request)
  expect plan.let_go.is_empty()
  expect plan.retired == [
    retired(0, [(1, 3), (5, 2)]),
    retired(2, [(5, 2)]),
    retired(3, [(1, 2)]),
    retired(4, [(1, 1), (5, 1)]),
  ]

  expect plan.kept
    == [kept(1, "bob cy"), kept(5, "ann eve fay gus"), kept(6, "hal jo"), kept(7, "kit")]
}

test "a tie goes to the plan that retires the earlier candidate" {
  candidates = up_to(8).reversed()
  plan = demo_lists().plan(PlanRequest { candidates, references: [8], aim: :as_many_as_possible })
  expect retired_lists(plan) == [1, 2, 3, 4]
}

test "only those who matter keep a list" {
  plan = demo_lists().plan(PlanRequest {
    candidates: [7, 6],
    references: [8],
    who_matters: :all_of([:in_list(6), :negated(:in_list(8))]),
    aim: :in_my_order,
  })

  expect plan.retired == [retired(7, [(0, 1), (6, 1)], let_go: 1)]
  expect plan.kept == [kept(6, "hal ida")] and plan.let_go == ["kit"]
}

test "a reference reaches nobody, though it still makes a list redundant" {
  diagram = of_words(["a b", "a", "b"])
  request = PlanRequest { candidates: [0], references: [2], aim: each(Aim.all) }
  expect diagram.plan(request) == Plan<Text, Text> { retired: [], kept: [kept(0, "b")], let_go: [] }
  expect diagram.is_redundant(0)

  plan = diagram.plan(PlanRequest { ..request, who_matters: :negated(:in_list(2)) })
  expect plan == Plan { retired: [retired(0, [(1, 1)], let_go: 1)], kept: [], let_go: ["b"] }
}

test "a list that's named twice counts at its first place" {
  diagram = of_words(["a a b", "b a", ""])
  aim = each(Aim.all)
  plan = diagram.plan(PlanRequest { candidates: [1, 2, 1, 0], aim })
  expect plan.retired == [retired(1, [(0, 2)]), retired(2, [])]
  expect plan.kept == [kept(0, "a b")] and plan.let_go.is_empty()
  expect diagram.plan(PlanRequest { candidates: [1, 2, 0, 1], aim }) == plan
}

test "with no lists and no candidates, the plan is empty" {
  expect of_words([]).plan(PlanRequest { candidates: [], aim: each(Aim.all) })
    == Plan { retired: [], kept: [], let_go: [] }
}

test "a kept list's keys are in the order in which they first appear in any list" {
  request = PlanRequest { candidates: [2], references: [0, 1], aim: each(Aim.all) }
  expect of_words(["a b c", "b", "d c b a"]).plan(request).kept == [kept(2, "a b c d")]
}

test "someone who's let go is given as the item that a search gives, even from a reference" {
  diagram = of_words(["Ann Bob", "cy ann", "ANN"])
  plan = diagram.plan(PlanRequest {
    candidates: [2, 1],
    references: [0],
    who_matters: :any_of([]),
    aim: each(Aim.all),
  })

  // Bob was never on a live list, so he isn't let go.
  expect plan.let_go == ["Ann", "cy"]
  expect plan.retired == [retired(1, [], let_go: 2), retired(2, [], let_go: 1)]
}

// Pairs of lists that hold just one key, and then thirty lists that each hold a key of their own.
fn pairs_and_loners(pair_count: Size) -> Venn<Text, Text> {
  pairs = List.filled_by(2 * pair_count, list => ["pair{list / 2}"].list())
  venn.split(pairs + List.filled_by(30, list => ["loner{list}"].list()), word => word)
}

test "twenty contested candidates are within the limit, however many others there are" {
  plan = pairs_and_loners(10).plan(PlanRequest { candidates: up_to(50), aim: each(Aim.all) })
  expect retired_lists(plan) == [0, 2, 4, 6, 8, 10, 12, 14, 16, 18]
}

test "only as many as possible has a limit" {
  diagram = pairs_and_loners(11)
  request = PlanRequest { candidates: up_to(52), aim: :in_my_order }
  expect retired_lists(diagram.plan(request)) == [0, 2, 4, 6, 8, 10, 12, 14, 16, 18, 20]
  expect diagram.plan(PlanRequest { ..request, aim: :as_many_as_possible }) fails TooManyContested {
    count: 22,
  }
}

test "a candidate isn't contested over a key that's safe anyway, or that doesn't matter" {
  // Lists 0 to 20 share a key with list 21, which also has one of its own.
  diagram = of_words(List.filled(21, "a") + ["a b"])
  request = each(
    PlanRequest { candidates: up_to(22), aim: :as_many_as_possible },
    PlanRequest { candidates: up_to(21), aim: :as_many_as_possible },
    PlanRequest {
      candidates: up_to(21),
      references: [21],
      who_matters: :negated(:in_list(21)),
      aim: :as_many_as_possible,
    },
  )

  expect retired_lists(diagram.plan(request)) == up_to(21)
}

fn outcome(diagram: Venn<Text, Text>, request: PlanRequest) -> Text {
  _ = diagram.plan(request) catch e {
    return match e {
      NoSuchList(missing) => "missing {missing.list}"
      CandidateIsReference(both) => "both {both.list}"
      TooManyContested(many) => "{many}"
    }
  }

  "planned"
}

test "a caller can tell the three failures apart, and the limit comes last" {
  diagram = of_words(List.filled(22, "a"))
  request = PlanRequest { candidates: up_to(21), references: [21], aim: :as_many_as_possible }
  expect outcome(diagram, request)
    == "21 candidates are contested, and the most that can be searched is 20"
  expect outcome(diagram, PlanRequest { ..request, candidates: up_to(22) }) == "both 21"
  expect outcome(diagram, PlanRequest { ..request, who_matters: :in_list(22) }) == "missing 22"
}

test "a list that doesn't exist is refused, wherever it's named" {
  aim = each(Aim.all)
  request = each(
    PlanRequest { candidates: [9], references: [8], aim },
    PlanRequest { candidates: [0], references: [8, 9], aim },
    PlanRequest { candidates: [], who_matters: :negated(:in_list(9)), aim },
    // It comes before a list that's both a candidate and a reference.
    PlanRequest { candidates: [8, 9], references: [8], aim },
    PlanRequest { candidates: [8], references: [8], who_matters: :in_list(9), aim },
    // Of several, it's the first.
    PlanRequest { candidates: [9, 12], references: [10], who_matters: :in_list(11), aim },
    PlanRequest { candidates: [], references: [9], who_matters: :in_list(11), aim },
  )

  expect demo_lists().plan(request) fails NoSuchList { list: 9, list_count: 9 }
}

test "a list can't be both a candidate and a reference" {
  aim = each(Aim.all)
  request = each(
    PlanRequest { candidates: [8], references: [8], aim },
    PlanRequest { candidates: [0, 8, 7], references: [7, 8], aim },
  )

  expect demo_lists().plan(request) fails CandidateIsReference { list: 8 }
  expect "{CandidateIsReference { list: 8 }}" == "list 8 is both a candidate and a reference"
}
