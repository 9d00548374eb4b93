import ./accounts { Mailbox, Plan, Subscription }
import ./samples { domain, hosting, inventory_of, yearly }

const terms = yearly("2027-03-01", :manual)

// What's let go, and then each dropped service that's kept, with what needs it.
fn outcome(accounts: List<Subscription>, lines: [Str]) -> List<Text> {
  inventory = inventory_of(accounts, lines.join("\n"))
  gone = let_go(inventory)
  gone.map(service => "{service.kind.label} {service.name}").sorted()
    + still_needed(inventory, gone).map(it => "{it.service.name} < {it.needed_by.name}")
}

const gala: List<Subscription> = [
  domain("a.org", terms),
  domain("b.org", terms),
  hosting(Plan { name: "Gala", websites: ["w.b.org", "W.b.org"] }, terms),
]

expect outcome(gala, []).is_empty() and outcome(gala, ["drop domain c.org"]).is_empty()

test "dropping a service drops neither what needs it nor what it needs" {
  expect outcome(gala, ["drop plan Gala", "drop domain b.org"])
    == ["b.org < w.b.org", "Gala < w.b.org"]
  expect outcome(gala, ["drop website w.b.org"]) == ["website w.b.org"]
}

test "a drop is matched to the service that the report prints by that name" {
  accounts: List<Subscription> = [hosting(Plan { name: "Web", websites: ["my site"] }, terms)]
  expect outcome(accounts, ["drop website my\u{fffd}site"]) == ["website my site"]
}

test "reminder mail is let go with the last subscription that it's about" {
  expect outcome(gala, ["drop plan Gala", "drop domain b.org", "drop website w.b.org"])
    == ["domain b.org", "host's reminder mail to me@mail.example", "plan Gala", "website w.b.org"]
}

test "what's kept keeps others in turn, through its reminders too" {
  accounts: List<Subscription> = [
    domain("a.org", terms, "it@b.org"),
    domain("b.org", terms, "it@c.org"),
    domain("c.org", terms, "it@c.org"),
    hosting(Plan { name: "Mail", mailboxes: [Mailbox { address: "it@b.org" }] }, terms, "it@c.org"),
  ]
  drops: List<Str> = [
    "drop domain b.org",
    "drop domain c.org",
    "drop plan Mail",
    "drop mailbox it@b.org",
  ]
  expect outcome(accounts, drops) == [
    "b.org < it@b.org",
    "c.org < it@c.org",
    "c.org < it@c.org",
    "Mail < it@b.org",
    "it@b.org < it@b.org",
  ]

  // Five services and three lots of reminder mail only keep each other.
  expect outcome(accounts, drops + ["drop domain a.org"]).size == 8
}

test "a circle is let go as a whole, or not at all" {
  circle: List<Str> = [
    "elsewhere website x checked 2027-01-05",
    "elsewhere website y checked 2027-01-05",
    "website x needs website x",
    "website x needs website y",
    "website y needs website x",
    "drop website x",
  ]
  expect outcome([], circle) == ["x < y"]
  expect outcome([], circle + ["drop website y"]) == ["website x", "website y"]
}
