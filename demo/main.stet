// A team has nine mailing lists, and wants to know who is on which, whether any list adds
// nobody new, and which lists it can retire together.
import venn { PlanRequest, Query, Retired }

data Subscriber { email: Text }

// The package knows a list by its position, and Int(list) gives that for a case of a table.
table Mailing | people: Str {
  staff       | "ann bob cy dee eve"
  engineering | "bob cy dee cy"
  design      | "Eve fay"
  on_call     | "cy dee"
  managers    | "ann bob"
  social      | "ann eve fay gus"
  customers   | "hal ida jo"
  beta        | "ida dee kit"
  opted_out   | "jo lee"
}

fn subscribers(list: Mailing) -> List<Subscriber> {
  list.people.words().map(name => Subscriber { email: "{name}@example.org" })
}

fn on(list: Mailing) -> Query { :in_list(Int(list)) }

fn name(list: Size) -> Str { Mailing.all[list].name }

fn describe(retired: Retired) -> Text {
  shares = retired.remaining.map(share => "{share.count} on {name(share.list)}")
  "{name(retired.list)}: {(shares + ["{retired.let_go} let go"]).join(", ")}"
}

fn print_section(title: Str, lines: [Text]) {
  Console.print("{title}:")
  for line in lines { Console.print("  {line}") }
}

fn main() {
  diagram = venn.split(Mailing.all.map(subscribers), person => person.email.lower_ascii())

  print_section("Who is on which", diagram.regions.map(region => {
    "{region.lists.map(name).join(" + ")}: {region.keys.join(", ")}"
  }))

  print_section("Pairs that share two people or more", diagram.overlaps().filter_map(pair => {
    if pair.count >= 2 { "{name(pair.first)} and {name(pair.second)}: {pair.count}" } else { none }
  }))

  print_section(
    "Lists within others",
    diagram.containments().map(pair => "{name(pair.inner)} is within {name(pair.outer)}"),
  )

  print_section(
    "Lists that add nobody new",
    diagram.redundant_lists().map(list => Text(name(list))),
  )

  print_section("On four lists or more", diagram.keys_in_at_least(4))

  outsiders = diagram.items_matching(:all_of([
    :any_of([on(:customers), on(:beta)]),
    :negated(:any_of([on(:staff), on(:opted_out)])),
  ]))

  print_section(
    "Customers or beta testers who aren't staff and haven't opted out",
    outsiders.map(person => person.email),
  )

  plan = diagram.plan(PlanRequest {
    candidates: Mailing.all.filter(list => list != :opted_out).map(list => Size(Int(list))),
    references: [Int(Mailing.opted_out)],
    aim: :as_many_as_possible,
  })

  print_section(
    "Lists to retire together, and where their people remain",
    plan.retired.map(describe),
  )
  print_section(
    "Lists to keep, and whom only they reach",
    plan.kept.map(kept => "{name(kept.list)}: {kept.keys.join(", ")}"),
  )

  Console.print("People let go: {plan.let_go.size}")
}
