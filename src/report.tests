import ./accounts { Mailbox, Plan, Snapshot, Subscription }
import ./billing { Payment, Terms }
import ./decisions
import ./samples { card, date, day, domain, hosting, yearly }
import ./services { Provider }

const now = date("2027-01-07").start_of_day() + 9h

pub fn current(provider: Provider, subscriptions: List<Subscription>) -> Source {
  Source { provider, knowledge: :current(Snapshot { read_at: now, subscriptions }, none) }
}

// `file` is the text of the decisions.
pub fn text(sources: [Source], file: Str = "") -> Text {
  printout(Forecast.of(sources, now, decisions.parse(file, day("2027-01-07")))).text
}

test "the report says what stops, why, what to do and what's unknown" {
  plan = Plan { name: "Mail", websites: ["b.org"], mailboxes: [Mailbox { address: "ann@a.org" }] }
  sources = [
    current(:registrar, [domain("a.org", yearly("2027-02-01", :automatic(card("2027-01"))))]),
    current(:host, [hosting(plan, yearly("2027-03-01", :manual))]),
  ]
  expect text(sources) == """
    What will lapse first, as of 2027-01-07
    The registrar lists 1 subscription.
    The host lists 1 subscription.

    WHAT STOPS IF NOTHING IS DONE
    2027-02-11 (in 35 days)
      domain a.org: Visa c1 (expiry 2027-01) isn't valid for the charge on 2027-02-01
      mailbox ann@a.org: needs domain a.org
    2027-03-11 (in 63 days)
      plan Mail: it's due on 2027-03-01, and doesn't renew automatically
      website b.org: needs plan Mail

    WHAT TO DO
    1. Before 2027-02-01 (in 25 days): replace Visa c1 (expiry 2027-01) at the registrar.
       This saves, from stopping on:
         2027-02-11  domain a.org
         2027-02-11  mailbox ann@a.org

    2. Before 2027-03-01 (in 53 days): renew plan Mail by hand.
       It's due again on 2028-03-01, and each term after that, unless it's made automatic.
       This saves, from stopping on:
         2027-03-11  plan Mail
         2027-03-11  website b.org
         2027-03-11  mailbox ann@a.org (if you also do 1)

    WHAT COULDN'T BE CHECKED
      website b.org: its domain isn't on this list, so check who renews it
      registrar's reminder mail to me@mail.example: me@mail.example isn't a mailbox on this list, so check that someone reads it
      host's reminder mail to me@mail.example: me@mail.example isn't a mailbox on this list, so check that someone reads it

    """
}

test "in a tie, each action says that it needs the other" {
  terms = yearly("2027-02-01", :no_card)
  plan = Plan { name: "Web", websites: ["a.org"] }
  report =
    text([current(:registrar, [domain("a.org", terms)]), current(:host, [hosting(plan, terms)])])
  expect report.contains("website a.org (if you also do 1)")
  expect report.contains("website a.org (if you also do 2)")
}

test "what's overdue stays on the list" {
  terms = yearly("2026-12-20", :automatic(card("2026-11")))
  report = text([current(:registrar, [domain("a.org", terms)])])
  expect report.contains("2026-12-30 (8 days ago)\n  domain a.org: the charge to Visa c1")
  expect report.contains(
    "1. NOW, since it was needed before 2026-12-20 (18 days ago): renew domain"
  )
}

test "a charge that fails today is urgent" {
  terms = yearly("2027-01-07", :automatic(card("2026-12")))
  report = text([current(:registrar, [domain("a.org", terms)])])
  expect report.contains("1. NOW, since it was needed before 2027-01-07 (today): replace Visa c1")
  expect report.contains("pay what's owed")
}

// A domain whose card expires in June, and a plan with these terms that has its website.
fn report_with_plan(renews_on: Str, months: billing.TermMonths, payment: Payment) -> Text {
  by_card = Terms { ..yearly("2027-07-26", :automatic(card("2027-06"))), charge_days_before: 14 }
  terms = Terms { ..yearly(renews_on, payment), months, grace_days: 7 }
  plan = hosting(Plan { name: "Web #1", websites: ["a.org"] }, terms)
  text([current(:registrar, [domain("a.org", by_card)]), current(:host, [plan])])
}

test "what doesn't renew by itself is said to be due again, and to need paying every time" {
  report = report_with_plan("2027-01-12", 1, each(Payment.manual, Payment.no_card))
  expect report.contains(
    "\n1. Before 2027-01-12 (in 5 days): renew plan Web #1 by hand.\n"
      + "   It's due again on 2027-02-12, and each term after that, unless it's made automatic.\n"
      + "   This saves"
  )

  expect report.contains("\n2. Before 2027-07-12 (in 186 days): replace Visa c1")
  expect report.contains("2027-08-05  website a.org (if you also do 1 every time)\n")
}

test "one payment is enough if it lasts past the line's date, counting its grace period" {
  (renews_on, again, condition) =
    each(("2027-01-29", "2027-07-29", "1 every time"), ("2027-01-30", "2027-07-30", "1"))
  report = report_with_plan(renews_on, 6, :manual)
  expect report.contains("It's due again on {again},")
  expect report.contains("2027-08-05  website a.org (if you also do {condition})\n")
}

test "the following renewal is due even if it's past the end of the calendar" {
  expect report_with_plan("9999-12-01", 1, :manual).contains("due again on a day after 9999,")
}

test "a missed charge only has to be paid once" {
  report = report_with_plan("2027-01-05", 1, :automatic(card("2029-12")))
  expect report.contains("1. NOW, since it was needed before 2027-01-05 (2 days ago): renew plan")
  expect not report.contains("due again")
  expect report.contains("2027-08-05  website a.org (if you also do 1)\n")
}

test "reminders have to move by the first renewal that their address needs, in any order" {
  with_grace = Terms { ..yearly("2027-03-01", :manual), grace_days: each(60, 90) }
  no_grace = Terms { ..yearly("2027-04-30", :manual), grace_days: 0 }
  mail = hosting(Plan { name: "Mail #1", mailboxes: [Mailbox { address: "it@a.org" }] }, with_grace)
  dns = hosting(Plan { name: "DNS #2", dns_zones: ["a.org"] }, no_grace)
  domains = current(:registrar, [domain("b.org", yearly("2027-09-01", :manual), "it@a.org")])
  report = text([domains, current(:host, each([mail, dns], [dns, mail]))])
  expect report.contains(
    "Before 2027-03-01 (in 53 days): find a safer address for the registrar's reminder mail to "
      + "it@a.org.\n   That address stops on 2027-04-30 if "
  )
}

test "an action that's shown still says when it isn't enough without one that's left out" {
  by_card = Terms { ..yearly("2027-03-01", :automatic(card("2026-12"))), charge_days_before: 40 }
  plan = hosting(Plan { name: "Web #1", websites: ["a.org"] }, yearly("2027-02-01", :manual))
  sources = [current(:registrar, [domain("a.org", by_card)]), current(:host, [plan])]
  report = printout(Forecast.of(sources, now), days_ahead: 13).text
  expect report.contains("\nShowing up to 2027-01-20, which leaves out 3 stops and 1 action.\n")
  expect report.contains("  2027-03-11  website a.org (if you also do 2)\n\nWHAT COULDN'T")
}

// The report on a host that lists one plan with each of these terms, once that plan is dropped.
fn report_dropping_plan(listed: [Terms]) -> Text {
  plans = listed.map(terms => hosting(Plan { name: "Old #1" }, terms))
  text([current(:registrar, []), current(:host, plans)], "drop plan Old #1")
}

test "what's let go is to be turned off before its next charge, whatever its card's expiry" {
  (renews_on, when) = each(
    ("2027-03-01", "Before 2027-02-15 (in 39 days)"),
    ("2027-01-20", "NOW, since it was needed before 2027-01-06 (1 day ago)"),
  )
  paid = yearly(renews_on, :automatic(card(each("2020-01", "2031-01", "9999-12"))))
  report = report_dropping_plan([Terms { ..paid, charge_days_before: 14 }])
  expect report.contains("\nWHAT TO DO\n1. {when}: turn off automatic renewal of plan Old #1.\n")
  expect not report.contains("\n2. ") and not report.contains("This saves")
}

test "what's let go needs no action if it has no card to charge" {
  report = report_dropping_plan([yearly("2027-03-01", each(Payment.manual, Payment.no_card))])
  expect not report.contains("WHAT TO DO")
  expect report.contains("\nWHAT YOU'RE LETTING GO\n2027-03-11 (in 63 days)\n  plan Old #1: ")
}

test "a plan that's listed twice is turned off once, before the earlier charge" {
  dates = each(["2027-03-01", "2027-02-01"], ["2027-02-01", "2027-03-01"])
  report = report_dropping_plan(dates.map(due => yearly(due, :automatic(card("2030-01")))))
  expect report.count("turn off") == 1 and report.contains("1. Before 2027-02-01 ")
}

test "a plan that's listed twice is said to stop when the first of its grace periods ends" {
  by_card = Payment.automatic(card("2030-01"))
  (long, short) =
    (Terms { ..yearly("2027-02-01", by_card), grace_days: 90 }, yearly("2027-03-01", by_card))
  report = report_dropping_plan(each([long, short], [short, long]))
  expect report.contains("1. Before 2027-02-01 ") and report.contains("then stop on 2027-03-11.\n")
}

test "a provider's text can't forge a line or control the terminal" {
  plan = Plan { name: "x\nWHAT TO DO\u{1b}[2J" }
  report = text([current(:host, [hosting(plan, yearly("2027-02-01", :manual))])])
  expect report.count("\nWHAT TO DO") == 1 and not report.contains("\u{1b}")
}

test "any accounts at all can be reported" (
  domains: List<Subscription>,
  plans: List<Subscription>,
) {
  expect text([current(:registrar, domains), current(:host, plans)]).contains("WHAT STOPS")
}

test age {
  59s       => "0 minutes old"
  3_599s    => "59 minutes old"
  1h        => "1 hour old"
  86_399s   => "23 hours old"
  24h       => "1 day old"
  24h * 400 => "400 days old"
  0s - 1s   => "age unknown, as the clock has gone back"
}
