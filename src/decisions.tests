import random
import ./samples { day }

const today = day("2027-01-07")

fn named(kind: Kind, name: Str) -> Service { Service { kind, name } }

test "each form is read, and skipped lines are counted" {
  decisions = parse(
    "# Mine\n\nelsewhere mailbox IT@a.org checked 2027-01-05\n"
      + "website a.org needs DNS zone B.org.\ndrop plan Old gala #3",
    today,
  )
  (site, zone) = (named(:website, "a.org"), named(:dns_zone, "b.org"))
  plan = named(:plan, "Old gala #3")
  expect decisions == Decisions {
    elsewhere: Map.of_pairs([(named(:mailbox, "it@a.org"), day("2027-01-05"))]),
    needs: [Need { service: site, needed: zone }],
    drops: Set.of([plan]),
    mentions: [
      Mention { line: 4, service: site },
      Mention { line: 4, service: zone },
      Mention { line: 5, service: plan },
    ],
  }
}

expect parse("", today) == Decisions {} and parse(" \t\r\n  # drop it\n", today) == Decisions {}

test "a byte-order mark, CR LF and extra spaces change nothing" {
  expect parse("\u{feff}  drop \tDNS  zone  a.org \r\ndrop plan P #1\r\n", today)
    == parse("drop DNS zone a.org\ndrop plan P #1", today)
}

test "a plan's name is the rest of the line, whatever is in it" {
  name = each("Who needs  domain a.org #1", " #2", "plan checked 2030-01-01 #3", "É. #4")
  expect parse("drop plan {name}", today).drops.keys() == [named(:plan, name)]
  expect parse("mailbox it@a.org needs plan {name}", today).needs[0].needed == named(:plan, name)
}

test "the latest checked date counts, and may be tomorrow" {
  dates = each(["2020-01-01", "2027-01-08"], ["2027-01-08", "2020-01-01"])
  file = dates.map(date => "elsewhere website a.org checked {date}").join("\n")
  expect parse(file, today).elsewhere.values() == [today + 1]
}

test "needs and services elsewhere come out in one order, whatever the order of their lines" {
  lines: List<Str> = [
    "website b.org needs domain b.org",
    "website a.org needs domain b.org",
    "website a.org needs domain a.org",
    "elsewhere website b.org checked 2027-01-05",
    "elsewhere website a.org checked 2027-01-05",
  ]
  (forward, backward) = (parse(lines.join("\n"), today), parse(lines.reversed().join("\n"), today))
  expect forward.needs == backward.needs and forward.elsewhere.keys() == backward.elsewhere.keys()
}

test "a line in none of the forms is refused" {
  line = each(
    "dorp domain a.org",
    "Drop domain a.org",
    "drop",
    "drop domain",
    "drop plan ",
    "drop DNS a.org",
    "drop domain a.org b.org",
    "drop domain a.org # It's old",
    "drop domain a.org [3 days old]",
    "drop host's reminder mail to it@a.org",
    "drop website a.org needs domain b.org",
    "website a.org",
    "website a.org needs",
    "website a.org needs b.org",
    "domain a.org needs domain b.org",
    "plan Web #1 needs domain b.org",
    "elsewhere domain c.org checked 2027-01-05",
    "elsewhere DNS zone c.org checked 2027-01-05",
    "elsewhere plan Web #1 checked 2027-01-05",
    "elsewhere mailbox it@a.org",
    "elsewhere mailbox it@a.org 2027-01-05",
    "elsewhere mailbox it@a.org checked 2026-02-30",
    "elsewhere mailbox it@a.org checked 2027-01-05 again",
  )
  expect parse(line, today) fails BadLines {
    lines: [BadLine { number: 1, problem: :unknown_form }],
  }
}

fn is_accepted(line: Str) -> Bool {
  _ = parse(line, today) catch _ { return false }
  true
}

test "a host name elsewhere may have any character but most of ASCII's punctuation" {
  char = Char(u8(each(33..127)))
  is_allowed = char is 'a'..='z' | 'A'..='Z' | '0'..='9' | '.' | '-' | '_' | '*'
  for host in ["{char}b.org", "é{char}b.org", "b.org{char}"] {
    for service in ["website {host}", "mailbox it@{host}"] {
      expect is_accepted("elsewhere {service} checked 2027-01-05") == is_allowed
      expect is_accepted("drop {service}") and is_accepted("{service} needs {service}")
    }
  }

  expect is_accepted("elsewhere mailbox i{char}t@b.org checked 2027-01-05") == (char != '@')
}

test "nothing elsewhere has an empty host name" {
  service = each("website .", "mailbox it@", "mailbox it@.", "mailbox @", "mailbox .")
  expect not is_accepted("elsewhere {service} checked 2027-01-05")
}

test "every bad line is named" {
  file = concat(["x\n\nelsewhere website a.org checked 2027-01-09\ndrop domain a.org\n", [0xff]])
  expect parse(file, today) fails BadLines {
    lines: [
      BadLine { number: 1, problem: :unknown_form },
      BadLine { number: 3, problem: :checked_later },
      BadLine { number: 5, problem: :not_utf8 },
    ],
  }
}

const vocabulary: List<Text> = [
  "drop",
  "elsewhere",
  "needs",
  "checked",
  "domain",
  "plan",
  "DNS zone",
  "website",
  "mailbox",
  "a.org",
  "é",
  "#",
  "2027-01-05",
  "\u{a0}",
  "\t",
  "\n",
  "",
]

test "any file is either read, or refused for a line that it has" (seed: u64, noise: List<u8>) {
  var rng = random.new(seed)
  words = List.filled_by(rng.below(8), _ => vocabulary[rng.below(vocabulary.size)])
  file = concat([words.join(" "), noise])
  _ = parse(file, today) catch e {
    expect not e.lines.is_empty()
    expect e.lines.all(line => 1 <= line.number <= file.split('\n').count())
  }
}
