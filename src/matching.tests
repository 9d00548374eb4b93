// These copy names from a printed report into the decisions, as a user would.
import ./accounts { Mailbox, Plan }
import ./report { current }
import ./samples { domain, hosting, yearly }
import ./sections { letting_go, section }
import ./services { Kind }

// Each of these is changed by printing, by splitting a line into words, or by `names.canonical`.
table Piece    | written: Str {
  letter       | "a"
  capital      | "É"
  dot          | "."
  at           | "@"
  space        | " "
  no_break     | "\u{a0}"
  tab          | "\t"
  line_break   | "\n"
  mark         | "\u{200e}"
  accent       | "\u{308}"
  replacement  | "\u{fffd}"
  keyword      | " needs "
  coded_space  | "xn--6a"
  coded_upper  | "xn--wca"
  coded_escape | "xn--a"
}

type Pieces = List<Piece> where it.size <= 4

// The report on a plan with one website, and on a service of this kind and name that stops sooner.
fn report_with_named(kind: Kind, name: Str, file: Str) -> Text {
  soon = yearly("2027-02-01", :manual)
  odd = Plan {
    name: if kind is :plan { "{name} #{name}" } else { "Odd #1" },
    dns_zones: if kind is :dns_zone { [name] } else { [] },
    websites: if kind is :website { [name] } else { [] },
    mailboxes: if kind is :mailbox { [Mailbox { address: name }] } else { [] },
  }

  web = hosting(Plan { name: "Web #2", websites: ["z.test"] }, yearly("2028-02-01", :manual))
  sources = [
    current(:registrar, if kind is :domain { [domain(name, soon)] } else { [] }),
    current(:host, [hosting(odd, soon), web]),
  ]
  report.text(sources, file)
}

test "every service can be named as the report names it" (pieces: Pieces) {
  name = pieces.map(piece => piece.written).join("")
  for kind in [Kind.domain, Kind.plan, Kind.dns_zone, Kind.website, Kind.mailbox] {
    whole = report_with_named(kind, name, "")
    line =
      whole.lines().first_where(it => it.starts_with("  {kind.label} ")) else panic("it's listed")
    copied = line[2..].cut_text(": ").0

    needed = report_with_named(kind, name, "website z.test needs {copied}")
    expect needed.contains("\n  website z.test: needs {copied}")

    dropped = report_with_named(kind, name, "drop {copied}")
    expect section(dropped, letting_go).has(line)
    expect not needed.contains("isn't listed") and not dropped.contains("isn't listed")

    if kind is :domain | :plan { continue }
    needing = report_with_named(kind, name, "{copied} needs plan Web #2\ndrop plan Web #2")
    expect needing.contains("\n  plan Web #2 is kept, since {copied} needs it\n")
  }
}

test "a name means all that the report calls by it, and an exact one just its own" {
  plans =
    ["Old\t #1", "Old\n #1"].map(name => hosting(Plan { name }, yearly("2027-03-01", :manual)))
  (name, count) = each(("Old\u{fffd} #1", 2), ("Old\t #1", 1))
  printed = report.text([current(:registrar, []), current(:host, plans)], "drop plan {name}")
  expect section(printed, letting_go).count(line => line.starts_with("  plan Old")) == count
}

test "what's elsewhere can be named as the report names it too" {
  file =
    "elsewhere website a.org\u{200e} checked 2027-01-05\nwebsite a.org\u{fffd} needs plan Web #2"
  expect report_with_named(:plan, "", file)
    .contains("\n  website a.org\u{fffd}: needs plan Web #2\n")
}
