// Compares the printed report with a plain model of NOTES.md, on drawn accounts. The model uses
// none of the program's logic, and knows each service only by the words that are printed for it.
import random
import time
import ./accounts { Mailbox, Plan, Snapshot, Subscription }
import ./billing { Card, Payment, Terms }
import ./report
import ./samples { card, date }
import ./services { Provider }
import ./sources { Knowledge, Source }

// ## Drawn accounts
// There are few names and dates, so that they often meet and tie.

table Host | listed: Str       | printed: Str {
  a        | "a.org"           | "a.org"
  a_upper  | "A.Org."          | "a.org"
  under_a  | "www.a.org"       | "www.a.org"
  b        | "ba.org"          | "ba.org"
  accented | "bu\u{308}.a.org" | "bü.a.org"
  encoded  | "XN--B-EHA.a.org" | "bü.a.org"
}

data Address { is_ann: Bool, host: Host }

fn Address.listed(self) -> Text { "{if @is_ann { "Ann" } else { "bo" }}@{@host.listed}" }
fn Address.printed(self) -> Text { "{if @is_ann { "ann" } else { "bo" }}@{@host.printed}" }

// Where mail is sent on to, which is sometimes left blank.
type OneInFour = Int where 1 <= it <= 4
data Contact { to: Address, draw: OneInFour }

fn Contact.address(self) -> Address? {
  if @draw == 4 { none } else { @to }
}

fn Contact.listed(self) -> Text {
  @address()?.listed() else if @to.is_ann { "" } else { " \t" }
}

table Due | day: Str {
  overdue | "2026-12-31"
  today   | "2027-01-07"
  soon    | "2027-01-31"
  later   | "2027-02-10"
}

type Pays = manual | no_card | expired | january | june

data Bill { due: Due, pays: Pays, is_monthly: Bool, charges_early: Bool, has_grace: Bool }

data Domain { host: Host, bill: Bill, reminders_to: Contact }
data Inbox { address: Address, forwards_to: Contact? }
type Hosts = List<Host> where it.size <= 2
type Inboxes = List<Inbox> where it.size <= 3
data Hosting { bill: Bill, zones: Hosts, websites: Hosts, inboxes: Inboxes, reminders_to: Contact }

table Reading | ago: Duration | age: Str {
  current     | 0s            | ""
  minutes_old | 5m            | " [5 minutes old]"
  hours_old   | 10h           | " [10 hours old]"
  days_old    | 240h          | " [10 days old]"
  missing     | 0s            | ""
}

type Domains = List<Domain> where it.size <= 3
type Hostings = List<Hosting> where it.size <= 3
data World { domains: Domains, plans: Hostings, registrar: Reading, host: Reading }

const now = date("2027-01-07").start_of_day() + 9h

fn Bill.terms(self) -> Terms {
  Terms {
    renews_on: date(@due.day),
    months: if @is_monthly { 1 } else { 12 },
    charge_days_before: if @charges_early { 10 } else { 0 },
    grace_days: if @has_grace { 10 } else { 0 },
    payment: match @pays {
      :manual => Payment.manual
      :no_card => :no_card
      :expired => :automatic(card("2026-12", id: "x"))
      :january => :automatic(card("2027-01", id: "y"))
      :june => :automatic(card("2027-06", id: "z"))
    },
  }
}

fn Reading.source(self, provider: Provider, subscriptions: List<Subscription>) -> Source {
  snapshot = Snapshot { read_at: now - @ago, subscriptions }
  knowledge: Knowledge = match self {
    :current => :current(snapshot, none)
    :missing => :nothing("it's down", none)
    :minutes_old | :hours_old | :days_old => :last_known(snapshot, "it's down")
  }

  Source { provider, knowledge }
}

// With a seed, each provider lists its entries in some other order.
fn World.report(self, seed: u64? = none) -> Text {
  var domains = List<Subscription>(), plans = List<Subscription>()
  for Domain { host, bill, reminders_to } in @domains {
    domains.push(Subscription {
      product: :domain(host.listed),
      terms: bill.terms(),
      reminders_to: reminders_to.listed(),
    })
  }

  for number, hosting in @plans {
    plan = Plan {
      name: "P{number}",
      dns_zones: hosting.zones.map(zone => "{zone.listed}"),
      websites: hosting.websites.map(website => "{website.listed}"),
      mailboxes: hosting.inboxes.map(inbox => Mailbox {
        address: inbox.address.listed(),
        forwards_to: inbox.forwards_to.map(target => target.listed()),
      }),
    }

    plans.push(Subscription {
      product: :plan(plan),
      terms: hosting.bill.terms(),
      reminders_to: hosting.reminders_to.listed(),
    })
  }

  if seed is some(number) {
    var rng = random.new(number)
    rng.shuffle(edit domains)
    rng.shuffle(edit plans)
  }

  report.text([@registrar.source(:registrar, domains), @host.source(:host, plans)], now)
}

// ## The model

// A renewal that won't be paid.
data Failure { service: Text, why: Text, remedy: Text, act_by: Int, due: Int, stops: Int }

data Model {
  failures: List<Failure> = [],
  // For what never renews by itself, the failure that follows if it's paid just once.
  repeats: List<Failure> = [],
  needs: List<(Text, Text)> = [],
  reminders: List<(Text, Text)> = [],
  unchecked: Set<Text> = Set(),
}

fn written(day: Int) -> Text {
  "{time.Date.from_day_number(time.DayNumber.of(day) else panic("in range"))}"
}

fn Model.add_bill(edit self, service: Str, bill: Bill, provider: Str, reading: Reading) {
  terms = bill.terms()
  for number in 0..12 {
    due: Int =
      (terms.renews_on.plus_months(number * terms.months) else panic("in range")).day_number()
    charged = due - terms.charge_days_before
    by_hand = Failure {
      service,
      why: "",
      remedy: "renew {service} by hand.",
      act_by: due,
      due,
      stops: due + terms.grace_days,
    }

    :automatic(card) = terms.payment else {
      problem = if bill.pays is :manual {
        "doesn't renew automatically"
      } else {
        "has no card to charge"
      }

      again: Int = (terms.renews_on.plus_months(terms.months) else panic("in range")).day_number()
      @repeats.push(Failure { ..by_hand, due: again, stops: again + terms.grace_days })
      return @failures.push(Failure { ..by_hand, why: "it's due on {written(due)}, and {problem}" })
    }

    visa = "{card.label} (expiry {card.expires})"
    if number == 0 and written(charged) < "{time.date(now - reading.ago)}" {
      why = "the charge to {visa} on {written(charged)} hasn't renewed it"
      @failures.push(Failure { ..by_hand, why })
    } else if written(charged)[..7] > "{card.expires}" {
      why = "{visa} isn't valid for the charge on {written(charged)}"
      remedy = "replace {visa} at the {provider}."
      return @failures.push(Failure { ..by_hand, why, remedy, act_by: charged })
    }
  }

  panic("every card that's drawn expires within a year")
}

fn is_in(host: Host, outer: Host) -> Bool { ".{host.printed}".ends_with(".{outer.printed}") }

fn Model.add_host(edit self, world: World, service: Str, host: Host) {
  for domain in world.domains.filter(domain => is_in(host, domain.host)) {
    @needs.push((service, "domain {domain.host.printed}{world.registrar.age}"))
  }

  for plan in world.plans {
    for zone in plan.zones.filter(zone => is_in(host, zone)) {
      @needs.push((service, "DNS zone {zone.printed}{world.host.age}"))
    }
  }
}

fn Model.add_hosted(edit self, world: World, plan: Str, service: Str, host: Host) {
  @needs.push((service, plan))
  @add_host(world, service, host)
  if not world.domains.any(domain => is_in(host, domain.host)) {
    @unchecked.add("  {service}: its domain isn't on this list, so check who renews it")
  }
}

fn Model.add_mail(edit self, world: World, service: Str, to: Address) {
  address = to.printed()
  if world.plans.any(plan => plan.inboxes.any(inbox => inbox.address.printed() == address)) {
    return @needs.push((service, "mailbox {address}{world.host.age}"))
  }

  @add_host(world, service, to.host)
  @unchecked.add(
    "  {service}: {address} isn't a mailbox on this list, so check that someone reads it"
  )
}

fn Model.add_reminders(
  edit self,
  world: World,
  service: Str,
  contact: Contact,
  provider: Str,
  reading: Reading,
) {
  to = contact.address() else {
    @unchecked.add("  the {provider} has no address for reminders, so set one")
    return
  }

  mail = "{provider}'s reminder mail to {to.printed()}{reading.age}"
  @reminders.push((mail, service))
  @add_mail(world, mail, to)
}

fn Model.of(drawn: World) -> Model {
  var world = copy drawn, model = Model {}
  if world.registrar is :missing { world.domains = [] }
  if world.host is :missing { world.plans = [] }

  for domain in world.domains {
    service = "domain {domain.host.printed}{world.registrar.age}"
    model.add_bill(service, domain.bill, "registrar", world.registrar)
    model.add_reminders(world, service, domain.reminders_to, "registrar", world.registrar)
  }

  age = world.host.age
  for number, hosting in world.plans {
    plan = "plan P{number}{age}"
    model.add_bill(plan, hosting.bill, "host", world.host)
    model.add_reminders(world, plan, hosting.reminders_to, "host", world.host)
    for zone in hosting.zones {
      model.add_hosted(world, plan, "DNS zone {zone.printed}{age}", zone)
    }

    for site in hosting.websites {
      model.add_hosted(world, plan, "website {site.printed}{age}", site)
    }

    for inbox in hosting.inboxes {
      mailbox = "mailbox {inbox.address.printed()}{age}"
      model.add_hosted(world, plan, mailbox, inbox.address.host)
      if inbox.forwards_to?.address() is some(target) { model.add_mail(world, mailbox, target) }
    }
  }

  model
}

// Lets the failures happen one by one, each switching off all that needs it.
fn Model.stops(self, failures: [Failure]) -> Map<Text, Int> {
  var stopped = Map<Text, Int>()
  for failure in failures.sorted_by(each => each.stops) {
    _ = stopped.get_or_insert(failure.service, failure.stops)
    while @needs.first_where(((a, b)) => stopped.has(b) and not stopped.has(a)) is some(link) {
      stopped[link.0] = failure.stops
    }
  }

  stopped
}

// ## Reading the report

fn section(text: Str, heading: Str, next: [Str]) -> Str {
  var rest = text.cut_text("\n\n{heading}\n").1 else ""
  for later in next { rest = rest.cut_text("\n\n{later}\n").0 }
  rest
}

fn dated(day: Int) -> Text {
  ahead = day - date("2027-01-07").day_number()
  days = if ahead.abs() == 1 { "1 day" } else { "{ahead.abs()} days" }
  relative = if ahead == 0 { "today" } else if ahead > 0 { "in {days}" } else { "{days} ago" }
  "{written(day)} ({relative})"
}

// Where two causes tie, either may be given. So the reason is followed, and not predicted.
fn Model.expect_reason(self, service: Str, reason: Str, day: Int) {
  chain = reason.strip_prefix("needs ") else {
    expect @failures.any(it => it.service == service and it.stops == day and it.why == reason)
    return
  }

  var last = service
  for needed in chain.split_text(", which needs ") {
    expect @needs.any(link => link.0 == last and link.1 == needed)
    last = needed
  }

  expect @failures.any(failure => failure.service == last and failure.stops == day)
}

test "every service is listed once, under the day that it stops, with its age and a true reason" (
  world: World,
) {
  model = Model.of(world)
  stops = model.stops(model.failures)
  text = world.report()
  lines = section(text, "WHAT STOPS IF NOTHING IS DONE", ["WHAT TO DO"]).lines()
  if stops.is_empty() {
    expect lines == ["Nothing that's listed is due to stop."]
    return
  }

  var headings = List<Text>(), listed = List<Text>()
  for line in lines {
    (service, some(reason)) = line.trim().cut_text(": ") else {
      headings.push(line)
      continue
    }

    listed.push(service)
    expect stops.has(service) and headings.last() == dated(stops[service])
    model.expect_reason(service, reason, stops[service])
  }

  expect listed.sorted() == stops.keys().sorted()
  expect headings == Set.of(stops.values()).keys().sorted().map(day => dated(day))
}

test "all that couldn't be read or checked is named, and nothing else" (world: World) {
  text = world.report()
  expect section(text, "WHAT COULDN'T BE CHECKED", []).lines().map(line => "{line}").sorted()
    == Model.of(world).unchecked.keys().sorted()

  var header: List<Text> = ["What will lapse first, as of 2027-01-07"]
  for (provider, reading, count) in [
    ("registrar", world.registrar, world.domains.size),
    ("host", world.host, world.plans.size),
  ] {
    if reading is :current {
      header.push("The {provider} lists {count} subscription{if count == 1 { "" } else { "s" }}.")
      continue
    }

    header.push("The {provider} couldn't be read: it's down")
    header.push(
      if reading is :missing {
        "  Its services are MISSING from this list."
      } else {
        "  Its entries are the last known, from {time.date(now - reading.ago)}{reading.age}."
      }
    )
  }

  expect text.cut_text("\n\n").0 == header.join("\n")
}

// ## The actions

// An action as it's printed, without its number. `details` are its indented lines.
data Printed { when: Text, task: Text, details: List<Text> }

fn printed_actions(text: Str) -> List<Printed> {
  var printed = List<Printed>()
  for line in section(text, "WHAT TO DO", ["WHAT COULDN'T BE CHECKED"]).lines() {
    if line.strip_prefix("{printed.size + 1}. ") is some(rest) {
      (when, task) = rest.cut_text(": ")
      printed.push(Printed { when, task: task else "", details: [] })
    } else if not line.is_empty() {
      printed[printed.size - 1].details.push(line.trim())
    }
  }

  printed
}

fn is_late(deadline: Int) -> Bool { written(deadline) <= "2027-01-07" }

fn due_by(deadline: Int) -> Text {
  "{if is_late(deadline) { "NOW, since it was needed before" } else { "Before" }} {dated(deadline)}"
}

// What stops if every action but this one is taken.
fn Model.stops_without(self, task: Str) -> Map<Text, Int> {
  @stops(@failures.filter(failure => failure.remedy == task))
}

// Returns the day by which the action is due.
fn Model.expect_rescue(self, action: Printed, all: [Printed]) -> Int {
  mended = @failures.filter(failure => failure.remedy == action.task)
  deadline = mended.map(failure => failure.act_by).min() else panic("it mends nothing")
  var details: List<Text> = ["This saves, from stopping on:"]
  if is_late(deadline) and action.task.starts_with("replace") {
    details.push("A charge to it may have failed already, so pay what's owed too.")
  }

  if @repeats.filter(it => it.remedy == action.task).map(it => it.due).min() is some(again) {
    details.push(
      "It's due again on {written(again)}, and each term after that, unless it's made automatic."
    )
    expect action.details.first() == details.last()
  }

  at_risk = all.map(other => @stops_without(other.task))
  for service, day in @stops_without(action.task) {
    var also = List<Text>()
    for at, other in all {
      if other != action and at_risk[at].get(service) is some(stop) and stop <= day {
        stops_again = @repeats.any(it => it.remedy == other.task and it.stops <= day)
        also.push(if stops_again { "{at + 1} every time" } else { "{at + 1}" })
      }
    }

    condition = if also.is_empty() { "" } else { " (if you also do {also.join(", ")})" }
    details.push("{written(day)}  {service}{condition}")
    expect deadline <= day
  }

  expect action.details.sorted() == details.sorted()
  deadline
}

fn move_task(mail: Str) -> Text { "find a safer address for the {mail}." }

// Returns the day by which the action is due. Where two causes tie, either may be given.
fn Model.expect_move(self, action: Printed, mail: Text) -> Int {
  day = @stops(@failures)[mail]
  cause = @failures.first_where(failure => {
    @stops([failure]).get(mail) == day
      and action.details[0] == "That address stops on {written(day)} if {failure.service} lapses."
  }) else panic("no such lapse takes the address down")

  about = Set.of(@reminders.filter(link => link.0 == mail).map(link => link.1))
  var details: List<Text> = ["An address outside these accounts saves the reminders for:"]
  if about.has(cause.service) { details.push("So news of that lapse would be lost with it.") }
  expect action.details[1..].sorted() == (details + about.keys()).sorted()
  stoppers = @failures.filter(failure => @stops([failure]).has(mail))
  stoppers.map(failure => failure.due).min() else panic("its cause is one")
}

test "each action is listed once, in date order, with all that it saves and nothing else" (
  world: World,
) {
  model = Model.of(world)
  stops = model.stops(model.failures)
  var tasks = Set.of(model.failures.map(failure => failure.remedy))
  for (mail, service) in model.reminders {
    day = stops.get(mail) else continue
    if model.failures.any(failure => failure.service == service and failure.stops >= day) {
      tasks.add(move_task(mail))
    }
  }

  printed = printed_actions(world.report())
  expect printed.map(action => action.task).sorted() == tasks.keys().sorted()

  deadlines = printed.map(action => {
    match model.reminders.first_where(link => move_task(link.0) == action.task) {
      some(link) => model.expect_move(action, link.0)
      none => model.expect_rescue(action, printed)
    }
  })

  expect deadlines.is_sorted()
  expect printed.map(action => action.when) == deadlines.map(deadline => due_by(deadline))
}

test "no action's date depends on the order of a provider's list" (world: World, seed: u64) {
  dates = [world.report(), world.report(seed)].map(text => {
    printed_actions(text).map(action => (action.task, action.when)).sorted()
  })

  expect dates[0] == dates[1]
}
