// Compares the printed report with a plain model of the rules, on drawn accounts and decisions. The
// model uses none of the program's logic, and knows each service only by the words that are printed
// for it.
import random
import time
import ./accounts { Mailbox, Plan, Snapshot, Subscription }
import ./billing { Card, Payment, Terms }
import ./decisions
import ./forecast { Forecast }
import ./report
import ./samples { card, date }
import ./sections { letting_go, not_checked, section, stopping, to_do }
import ./services { Provider }
import ./sources { Knowledge, Source }

// ## Drawn accounts
// There are few names and dates, so that they often meet and tie.

table Host | listed: Str       | printed: Str {
  a        | "a.org"           | "a.org"
  a_upper  | "A.Org."          | "a.org"
  under_a  | "www.a.org"       | "www.a.org"
  b        | "ba.org"          | "ba.org"
  accented | "bu\u{308}.a.org" | "bü.a.org"
  encoded  | "XN--B-EHA.a.org" | "bü.a.org"
}

data Address { is_ann: Bool, host: Host }

fn Address.listed(self) -> Text { "{if @is_ann { "Ann" } else { "bo" }}@{@host.listed}" }
fn Address.printed(self) -> Text { "{if @is_ann { "ann" } else { "bo" }}@{@host.printed}" }

// Where mail is sent on to, which is sometimes left blank.
type OneInFour = Int where 1 <= it <= 4
data Contact { to: Address, draw: OneInFour }

fn Contact.address(self) -> Address? {
  if @draw == 4 { none } else { @to }
}

fn Contact.listed(self) -> Text {
  @address()?.listed() else if @to.is_ann { "" } else { " \t" }
}

table Due | day: Str {
  overdue | "2026-12-31"
  today   | "2027-01-07"
  near    | "2027-01-14"  // An early charge for this one is past.
  soon    | "2027-01-31"
  later   | "2027-02-10"
}

type Pays = manual | no_card | expired | january | june

data Bill { due: Due, pays: Pays, is_monthly: Bool, charges_early: Bool, has_grace: Bool }

data Domain { host: Host, bill: Bill, reminders_to: Contact }
data Inbox { address: Address, forwards_to: Contact? }
type Hosts = List<Host> where it.size <= 2
type Inboxes = List<Inbox> where it.size <= 3
data Hosting { bill: Bill, zones: Hosts, websites: Hosts, inboxes: Inboxes, reminders_to: Contact }

table Reading | ago: Duration | age: Str {
  current     | 0s            | ""
  minutes_old | 5m            | " [5 minutes old]"
  hours_old   | 10h           | " [10 hours old]"
  days_old    | 240h          | " [10 days old]"
  missing     | 0s            | ""
}

type Domains = List<Domain> where it.size <= 3
type Hostings = List<Hosting> where it.size <= 3

// A mailbox with this address, or a website with its host name, that a third company hosts.
type DaysAgo = Int where 364 <= it <= 367
data Outside { at: Address, is_website: Bool, checked: DaysAgo }
type Outsides = List<Outside> where it.size <= 3

// A pick chooses one of the services that are listed, or a website that isn't.
type Pick = Int where 0 <= it <= 23
type Picks = List<Pick> where it.size <= 4
data Link { service: Pick, needed: Pick }
type Links = List<Link> where it.size <= 3

// A service is only let go with all that needs it, so sometimes all but the picks are dropped.
data Choices { elsewhere: Outsides, needs: Links, picks: Picks, drops_others: Bool }

data World {
  account: Contact,
  domains: Domains,
  plans: Hostings,
  registrar: Reading,
  host: Reading,
  choices: Choices,
}

const now = date("2027-01-07").start_of_day() + 9h
const today: Int = date("2027-01-07").day_number()

fn Bill.terms(self) -> Terms {
  Terms {
    renews_on: date(@due.day),
    months: if @is_monthly { 1 } else { 12 },
    charge_days_before: if @charges_early { 10 } else { 0 },
    grace_days: if @has_grace { 10 } else { 0 },
    payment: match @pays {
      :manual => Payment.manual
      :no_card => :no_card
      :expired => :automatic(card("2026-12", id: "x"))
      :january => :automatic(card("2027-01", id: "y"))
      :june => :automatic(card("2027-06", id: "z"))
    },
  }
}

fn Reading.source(self, provider: Provider, subscriptions: List<Subscription>) -> Source {
  snapshot = Snapshot { read_at: now - @ago, subscriptions }
  knowledge: Knowledge = match self {
    :current => :current(snapshot, none)
    :missing => :nothing("it's down", none)
    :minutes_old | :hours_old | :days_old => :last_known(snapshot, "it's down")
  }

  Source { provider, knowledge }
}

// With a seed, each provider lists its entries in some other order.
fn World.report(self, seed: u64? = none) -> Text { @report_with(Model.of(self).file, seed) }

fn World.report_with(self, file: [Text], seed: u64? = none) -> Text {
  decided = decisions.parse(file.join("\n"), today)
  report.printout(Forecast.of(@sources(seed), now, decided)).text
}

fn World.report_within(self, days_ahead: report.DaysAhead) -> report.Printout {
  decided = decisions.parse(Model.of(self).file.join("\n"), today)
  report.printout(Forecast.of(@sources(seed: none), now, decided), days_ahead)
}

fn World.sources(self, seed: u64?) -> List<Source> {
  var domains = List<Subscription>(), plans = List<Subscription>()
  for Domain { host, bill, reminders_to } in @domains {
    domains.push(Subscription {
      product: :domain(host.listed),
      terms: bill.terms(),
      reminders_to: reminders_to.listed(),
      account_address: @account.listed(),
    })
  }

  for number, hosting in @plans {
    plan = Plan {
      name: "P{number}",
      dns_zones: hosting.zones.map(zone => "{zone.listed}"),
      websites: hosting.websites.map(website => "{website.listed}"),
      mailboxes: hosting.inboxes.map(inbox => Mailbox {
        address: inbox.address.listed(),
        forwards_to: inbox.forwards_to.map(target => target.listed()),
      }),
    }

    plans.push(Subscription {
      product: :plan(plan),
      terms: hosting.bill.terms(),
      reminders_to: hosting.reminders_to.listed(),
    })
  }

  if seed is some(number) {
    var rng = random.new(number)
    rng.shuffle(edit domains)
    rng.shuffle(edit plans)
  }

  [@registrar.source(:registrar, domains), @host.source(:host, plans)]
}

// ## The model

// A renewal that won't be paid.
data Failure { service: Text, why: Text, remedy: Text, act_by: Int, due: Int, stops: Int }

data Need { service: Text, needed: Text }

// What a provider sends to one address, and one domain or plan that it's about.
data Mail { name: Text, about: Text }

// A line of WHAT COULDN'T BE CHECKED. One for a name that isn't listed is about no service.
data Unchecked { about: Text?, line: Text }

// The next charge of a subscription that's automatic, and when it would stop without it.
data Charge { service: Text, charged: Int, stops: Int }

data Model {
  failures: List<Failure> = [],
  // For what never renews by itself, the failure that follows if it's paid just once.
  repeats: List<Failure> = [],
  needs: List<Need> = [],
  reminders: List<Mail> = [],
  // The mail to the registrar account's own address, once for each domain.
  account_mail: List<Mail> = [],
  unchecked: List<Unchecked> = [],
  charges: List<Charge> = [],
  listed: Set<Text> = Set(),
  file: List<Text> = [],
  dropped: Set<Text> = Set(),
  is_whole: Bool = true,
}

fn written(day: Int) -> Text {
  "{time.Date.from_day_number(time.DayNumber.of(day) else panic("in range"))}"
}

fn Model.add_bill(edit self, service: Str, bill: Bill, provider: Str, reading: Reading) {
  @listed.add(service)
  terms = bill.terms()
  for number in 0..12 {
    due: Int =
      (terms.renews_on.plus_months(number * terms.months) else panic("in range")).day_number()
    charged = due - terms.charge_days_before
    by_hand = Failure {
      service,
      why: "",
      remedy: "renew {service} by hand.",
      act_by: due,
      due,
      stops: due + terms.grace_days,
    }

    :automatic(card) = terms.payment else {
      problem = if bill.pays is :manual {
        "doesn't renew automatically"
      } else {
        "has no card to charge"
      }

      again: Int = (terms.renews_on.plus_months(terms.months) else panic("in range")).day_number()
      @repeats.push(Failure { ..by_hand, due: again, stops: again + terms.grace_days })
      return @failures.push(Failure { ..by_hand, why: "it's due on {written(due)}, and {problem}" })
    }

    if number == 0 {
      @charges.push(Charge { service, charged, stops: by_hand.stops })
    }

    visa = "{card.label} (expiry {card.expires})"
    if number == 0 and written(charged) < "{time.date(now - reading.ago)}" {
      why = "the charge to {visa} on {written(charged)} hasn't renewed it"
      @failures.push(Failure { ..by_hand, why, act_by: charged })
    } else if written(charged)[..7] > "{card.expires}" {
      why = "{visa} isn't valid for the charge on {written(charged)}"
      remedy = "replace {visa} at the {provider}."
      return @failures.push(Failure { ..by_hand, why, remedy, act_by: charged })
    }
  }

  panic("every card that's drawn expires within a year")
}

fn is_in(host: Host, outer: Host) -> Bool { ".{host.printed}".ends_with(".{outer.printed}") }

fn Model.add_host(edit self, world: World, service: Str, host: Host) {
  for domain in world.domains.filter(domain => is_in(host, domain.host)) {
    @needs.push(Need { service, needed: "domain {domain.host.printed}{world.registrar.age}" })
  }

  for plan in world.plans {
    for zone in plan.zones.filter(zone => is_in(host, zone)) {
      @needs.push(Need { service, needed: "DNS zone {zone.printed}{world.host.age}" })
    }
  }
}

fn Model.add_hosted(edit self, world: World, plan: Str, service: Str, host: Host) {
  @listed.add(service)
  @needs.push(Need { service, needed: plan })
  @add_host(world, service, host)
  if not world.domains.any(domain => is_in(host, domain.host)) {
    line = "  {service}: its domain isn't on this list, so check who renews it"
    @unchecked.push(Unchecked { about: service, line })
  }
}

fn Model.add_mail(edit self, world: World, service: Str, to: Address) {
  address = to.printed()
  if world.plans.any(plan => plan.inboxes.any(inbox => inbox.address.printed() == address)) {
    return @needs.push(Need { service, needed: "mailbox {address}{world.host.age}" })
  }

  if world.choices.elsewhere.any(outside => outside.printed() == "mailbox {address}") {
    return @needs.push(Need { service, needed: "mailbox {address}" })
  }

  @add_host(world, service, to.host)
  line = "  {service}: {address} isn't a mailbox on this list, so check that someone reads it"
  @unchecked.push(Unchecked { about: service, line })
}

fn Model.add_reminders(
  edit self,
  world: World,
  service: Str,
  contact: Contact,
  provider: Str,
  reading: Reading,
) {
  to = contact.address() else {
    line = "  the {provider} has no address for reminders, so set one"
    @unchecked.push(Unchecked { about: service, line })
    return
  }

  mail = "{provider}'s reminder mail to {to.printed()}{reading.age}"
  @reminders.push(Mail { name: mail, about: service })
  @add_mail(world, mail, to)
}

fn Outside.printed(self) -> Text {
  if @is_website { "website {@at.host.printed}" } else { "mailbox {@at.printed()}" }
}

fn Model.add_elsewhere(edit self, world: World) {
  hosted = copy @listed
  for outside in world.choices.elsewhere {
    spelled = if outside.is_website {
      "website {outside.at.host.listed}"
    } else {
      "mailbox {outside.at.listed()}"
    }

    @file.push("elsewhere {spelled} checked {written(today - outside.checked)}")
    service = outside.printed()
    if hosted.has(service + world.host.age) { continue }

    @listed.add(service)
    @add_host(world, service, outside.at.host)
    repeats = world.choices.elsewhere.filter(other => other.printed() == service)
    if outside.checked > 365 and repeats.all(other => other.checked >= outside.checked) {
      checked = written(today - outside.checked)
      line = "  {service}: you last checked it on {checked}"
      @unchecked.push(Unchecked { about: service, line })
    }
  }
}

fn Model.add_untied(edit self, world: World) {
  for service in world.choices.elsewhere.map(outside => outside.printed()) {
    is_tied = @needs.any(need => {
      need.service != need.needed and (need.service == service or need.needed == service)
    })

    if @listed.has(service) and not is_tied {
      line = "  {service}: it's tied to nothing on this list, so check its spelling"
      @unchecked.push(Unchecked { about: service, line })
    }
  }
}

const unlisted = "website nowhere.org"

// Adds a drop or needs line to the file. Returns whether it counts.
fn Model.write(edit self, decision: Str) -> Bool {
  @file.push(decision)
  if not decision.contains(unlisted) { return true }
  line = "  line {@file.size} of your decisions names {unlisted}, which isn't listed"
  @unchecked.push(Unchecked { about: none, line })
  false
}

fn without_age(service: Str) -> Str { service.cut_text(" [").0 }

fn Model.add_needs_and_drops(edit self, choices: Choices) {
  all = @listed.keys() + [unlisted]
  hosted =
    all.filter(service => not service.starts_with("domain") and not service.starts_with("plan"))
  for link in choices.needs {
    service = hosted[link.service % hosted.size]
    needed = all[link.needed % all.size]
    if @write("{without_age(service)} needs {without_age(needed)}") {
      @needs.push(Need { service, needed })
    }
  }

  for at, service in all {
    if choices.picks.any(pick => pick % all.size == at) == choices.drops_others { continue }
    if @write("drop {without_age(service)}") { @dropped.add(service) }
  }
}

fn Model.of(drawn: World) -> Model {
  var world = copy drawn, model = Model {}
  if world.registrar is :missing { world.domains = [] }
  if world.host is :missing { world.plans = [] }

  for domain in world.domains {
    service = "domain {domain.host.printed}{world.registrar.age}"
    model.add_bill(service, domain.bill, "registrar", world.registrar)
    model.add_reminders(world, service, domain.reminders_to, "registrar", world.registrar)
    if world.account.address() is some(to) {
      mail = "registrar's reminder mail to {to.printed()}{world.registrar.age}"
      model.account_mail.push(Mail { name: mail, about: service })
      model.add_mail(world, mail, to)
    }
  }

  age = world.host.age
  for number, hosting in world.plans {
    plan = "plan P{number}{age}"
    model.add_bill(plan, hosting.bill, "host", world.host)
    model.add_reminders(world, plan, hosting.reminders_to, "host", world.host)
    for zone in hosting.zones {
      model.add_hosted(world, plan, "DNS zone {zone.printed}{age}", zone)
    }

    for site in hosting.websites {
      model.add_hosted(world, plan, "website {site.printed}{age}", site)
    }

    for inbox in hosting.inboxes {
      mailbox = "mailbox {inbox.address.printed()}{age}"
      model.add_hosted(world, plan, mailbox, inbox.address.host)
      if inbox.forwards_to?.address() is some(target) { model.add_mail(world, mailbox, target) }
    }
  }

  model.add_elsewhere(world)
  model.add_needs_and_drops(world.choices)
  model.add_untied(world)
  model.is_whole = world.registrar is not :missing and world.host is not :missing
  model
}

// Starts from what isn't dropped, and adds one service at a time.
fn Model.let_go(self) -> Set<Text> {
  if not @is_whole { return Set() }
  mails = (copy @reminders) + @account_mail
  needs = (copy @needs) + mails.map(mail => Need { service: mail.about, needed: mail.name })
  var kept = @listed.difference(@dropped)
  while needs.first_where(it => kept.has(it.service) and not kept.has(it.needed)) is some(need) {
    kept.add(need.needed)
  }

  Set.of(@listed.keys() + mails.map(mail => mail.name)).difference(kept)
}

// The model from which the actions are worked out. Its charges are those of what's let go.
fn Model.of_kept(self) -> Model {
  gone = @let_go()
  Model {
    failures: @failures.filter(failure => not gone.has(failure.service)),
    repeats: @repeats.filter(failure => not gone.has(failure.service)),
    needs: @needs.filter(need => not gone.has(need.service)),
    reminders: @reminders.filter(mail => not gone.has(mail.about)),
    charges: @charges.filter(charge => gone.has(charge.service)),
  }
}

// Lets the failures happen one by one, each switching off all that needs it.
fn Model.stops(self, failures: [Failure]) -> Map<Text, Int> {
  var stopped = Map<Text, Int>()
  for failure in failures.sorted_by(each => each.stops) {
    _ = stopped.get_or_insert(failure.service, failure.stops)
    loop {
      need =
        @needs.first_where(it => stopped.has(it.needed) and not stopped.has(it.service)) else break
      stopped[need.service] = failure.stops
    }
  }

  stopped
}

// ## Reading the report

fn dated(day: Int) -> Text {
  ahead = day - date("2027-01-07").day_number()
  days = if ahead.abs() == 1 { "1 day" } else { "{ahead.abs()} days" }
  relative = if ahead == 0 { "today" } else if ahead > 0 { "in {days}" } else { "{days} ago" }
  "{written(day)} ({relative})"
}

// Where two causes tie, either may be given. So the reason is followed, and not predicted.
fn Model.expect_reason(self, service: Str, reason: Str, day: Int) {
  chain = reason.strip_prefix("needs ") else {
    expect @failures.any(it => it.service == service and it.stops == day and it.why == reason)
    return
  }

  var last = service
  for needed in chain.split_text(", which needs ") {
    expect @needs.has(Need { service: last, needed })
    last = needed
  }

  expect @failures.any(failure => failure.service == last and failure.stops == day)
}

test "every service is listed once, under the day that it stops, with its age and a true reason" (
  world: World,
) {
  model = Model.of(world)
  gone = model.let_go()
  stops = model.stops(model.failures).filter((service, _) => not gone.has(service))
  lines = section(world.report(), stopping)
  if stops.is_empty() {
    which = if gone.is_empty() { "that's listed" } else { "that you're keeping" }
    expect lines == ["Nothing {which} is due to stop."]
    return
  }

  model.expect_stops(lines, stops)
}

test "what's let go is listed in the same way, after what has to be kept" (world: World) {
  model = Model.of(world)
  gone = model.let_go()
  var first = Set<Text>()
  for Need { service, needed } in model.needs {
    if model.is_whole
        and model.dropped.has(needed)
        and service != needed
        and not gone.has(service) {
      first.add("  {needed} is kept, since {service} needs it")
    }
  }

  if not model.is_whole and model.file.any(line => line.starts_with("drop")) {
    first.add("Nothing is let go until both accounts can be read.")
  }

  text = world.report()
  lines = section(text, letting_go)
  expect text.contains("LETTING GO") == not lines.is_empty()
  expect lines.first_items(first.size).sorted() == first.keys().sorted()
  stops = model.stops(model.failures).filter((service, _) => gone.has(service))
  model.expect_stops(lines[first.size..], stops)
}

fn Model.expect_stops(self, lines: [Text], stops: Map<Text, Int>) {
  var headings = List<Text>(), listed = List<Text>()
  for line in lines {
    (service, some(reason)) = line.trim().cut_text(": ") else {
      headings.push(line)
      continue
    }

    listed.push(service)
    expect stops.has(service) and headings.last() == dated(stops[service])
    @expect_reason(service, reason, stops[service])
  }

  expect listed.sorted() == stops.keys().sorted()
  expect headings == Set.of(stops.values()).keys().sorted().map(day => dated(day))
}

test "all that couldn't be read or checked is named, and nothing else" (world: World) {
  text = world.report()
  model = Model.of(world)
  gone = model.let_go()
  shown = model.unchecked.filter(it => not (it.about is some(service) and gone.has(service)))
  unchecked = Set.of(shown.map(it => it.line))
  expect section(text, not_checked).sorted() == unchecked.keys().sorted()

  var header: List<Text> = ["What will lapse first, as of 2027-01-07"]
  for (provider, reading, count) in [
    ("registrar", world.registrar, world.domains.size),
    ("host", world.host, world.plans.size),
  ] {
    if reading is :current {
      header.push("The {provider} lists {count} subscription{if count == 1 { "" } else { "s" }}.")
      continue
    }

    header.push("The {provider} couldn't be read: it's down")
    header.push(
      if reading is :missing {
        "  Its services are MISSING from this list."
      } else {
        "  Its entries are the last known, from {time.date(now - reading.ago)}{reading.age}."
      }
    )
  }

  expect text.cut_text("\n\n").0 == header.join("\n")
}

// ## The actions

// An action as it's printed, without its number. `details` are its indented lines.
data Printed { when: Text, task: Text, details: List<Text> }

fn printed_actions(text: Str) -> List<Printed> {
  var printed = List<Printed>()
  for line in section(text, to_do) {
    if line.strip_prefix("{printed.size + 1}. ") is some(rest) {
      (when, task) = rest.cut_text(": ")
      printed.push(Printed { when, task: task else "", details: [] })
    } else if not line.is_empty() {
      printed[printed.size - 1].details.push(line.trim())
    }
  }

  printed
}

fn is_late(deadline: Int) -> Bool { written(deadline) <= "2027-01-07" }

fn due_by(deadline: Int) -> Text {
  "{if is_late(deadline) { "NOW, since it was needed before" } else { "Before" }} {dated(deadline)}"
}

// What stops if every action but this one is taken.
fn Model.stops_without(self, task: Str) -> Map<Text, Int> {
  @stops(@failures.filter(failure => failure.remedy == task))
}

// Returns the day by which the action is due.
fn Model.expect_rescue(self, action: Printed, all: [Printed]) -> Int {
  mended = @failures.filter(failure => failure.remedy == action.task)
  deadline = mended.map(failure => failure.act_by).min() else panic("it mends nothing")
  var details: List<Text> = ["This saves, from stopping on:"]
  if is_late(deadline) and action.task.starts_with("replace") {
    details.push("A charge to it may have failed already, so pay what's owed too.")
  }

  if @repeats.filter(it => it.remedy == action.task).map(it => it.due).min() is some(again) {
    details.push(
      "It's due again on {written(again)}, and each term after that, unless it's made automatic."
    )
    expect action.details.first() == details.last()
  }

  at_risk = all.map(other => @stops_without(other.task))
  for service, day in @stops_without(action.task) {
    var also = List<Text>()
    for at, other in all {
      if other != action and at_risk[at].get(service) is some(stop) and stop <= day {
        stops_again = @repeats.any(it => it.remedy == other.task and it.stops <= day)
        also.push(if stops_again { "{at + 1} every time" } else { "{at + 1}" })
      }
    }

    condition = if also.is_empty() { "" } else { " (if you also do {also.join(", ")})" }
    details.push("{written(day)}  {service}{condition}")
    expect deadline <= day
  }

  expect action.details.sorted() == details.sorted()
  deadline
}

fn move_task(mail: Str) -> Text { "find a safer address for the {mail}." }

// Returns the day by which the action is due. Where two causes tie, either may be given.
fn Model.expect_move(self, action: Printed, mail: Text) -> Int {
  day = @stops(@failures)[mail]
  cause = @failures.first_where(failure => {
    @stops([failure]).get(mail) == day
      and action.details[0] == "That address stops on {written(day)} if {failure.service} lapses."
  }) else panic("no such lapse takes the address down")

  about = Set.of(@reminders.filter(it => it.name == mail).map(it => it.about))
  var details: List<Text> = ["An address outside these accounts saves the reminders for:"]
  if about.has(cause.service) { details.push("So news of that lapse would be lost with it.") }
  expect action.details[1..].sorted() == (details + about.keys()).sorted()
  stoppers = @failures.filter(failure => @stops([failure]).has(mail))
  stoppers.map(failure => failure.due).min() else panic("its cause is one")
}

fn turn_off_task(service: Str) -> Text { "turn off automatic renewal of {service}." }

test "each action is listed once, in date order, with all that it saves and nothing else" (
  world: World,
) {
  model = Model.of(world).of_kept()
  stops = model.stops(model.failures)
  var tasks = Set.of(model.failures.map(failure => failure.remedy))
  tasks.extend(model.charges.map(charge => turn_off_task(charge.service)))
  for mail in model.reminders {
    day = stops.get(mail.name) else continue
    if model.failures.any(failure => failure.service == mail.about and failure.stops >= day) {
      tasks.add(move_task(mail.name))
    }
  }

  printed = printed_actions(world.report())
  expect printed.map(action => action.task).sorted() == tasks.keys().sorted()

  deadlines = printed.map(action => {
    charges = model.charges.filter(charge => turn_off_task(charge.service) == action.task)
    if charges.map(charge => charge.charged).min() is some(first) {
      stop = charges.map(charge => charge.stops).min() else panic("there's a charge")
      expect action.details == ["It will then stop on {written(stop)}."]
      return first
    }

    match model.reminders.first_where(mail => move_task(mail.name) == action.task) {
      some(mail) => model.expect_move(action, mail.name)
      none => model.expect_rescue(action, printed)
    }
  })

  expect deadlines.is_sorted()
  expect printed.map(action => action.when) == deadlines.map(deadline => due_by(deadline))
}

test "what's turned off stops on the day that its action gave" (world: World) {
  before = Model.of(world)
  var by_hand = copy world
  for edit domain in by_hand.domains { domain.bill.pays = :manual }
  for edit plan in by_hand.plans { plan.bill.pays = :manual }
  after = Model.of(by_hand)

  for action in printed_actions(world.report()) {
    service =
      action.task.strip_prefix("turn off automatic renewal of ")?.trim_suffix(".") else continue
    line = action.details.first() else panic("it doesn't say when")
    said: Int = date(line.trim_suffix(".").last_bytes(10)).day_number()

    // What's listed twice may already stop sooner, by a listing that isn't automatic.
    expect after.stops(after.failures)[service] == min(said, before.stops(before.failures)[service])
  }
}

test "no action's date depends on the order of a provider's list" (world: World, seed: u64) {
  dates = [world.report(), world.report(seed)].map(text => {
    printed_actions(text).map(action => (action.task, action.when)).sorted()
  })

  expect dates[0] == dates[1]
}

// ## What the decisions mustn't change

// Each line that says what stops and why, from either section, after its date.
fn stop_lines(text: Str) -> List<Text> {
  var found = List<Text>(), when = ""
  for heading in [stopping, letting_go] {
    for line in section(text, heading) {
      if line.contains(": ") { found.push(when + line) } else { when = line }
    }
  }

  found.sorted()
}

test "no drop changes when or why anything stops" (world: World) {
  undropped = Model.of(world).file.filter(line => not line.starts_with("drop"))
  expect stop_lines(world.report()) == stop_lines(world.report_with(undropped))
}

test "the order of the decisions, and repeats, only change line numbers" (world: World, seed: u64) {
  file = Model.of(world).file
  var shuffled = (copy file) + file, rng = random.new(seed)
  rng.shuffle(edit shuffled)
  reports = [file, shuffled].map(lines => {
    world.report_with(lines).lines().filter(line => not line.contains(unlisted)).join("\n")
  })

  expect reports[0] == reports[1]
}

// ## Only what's coming up
// The tests above check the whole report, so this one cuts it down as text.

// The date in a heading such as "2027-02-11 (in 35 days)", or in an action's first line.
fn date_in(line: Str) -> Int { date(line.cut_text(" (").0.last_bytes(10)).day_number() }

// A section of stops, up to its first heading that's after the last day.
fn stops_up_to(lines: [Text], last_day: Int) -> Text {
  later = lines.find_where(line => line[0].is_digit() and date_in(line) > last_day)
  lines[..later else lines.size].join("\n")
}

fn counted(count: Int, noun: Str) -> Text { "{count} {noun}{if count == 1 { "" } else { "s" }}" }

fn Model.cut_down(self, whole: Str, last_day: Int) -> report.Printout {
  whole_to_do = section(whole, to_do).join("\n")
  all_actions = whole_to_do.split_text("\n\n").filter(action => not action.is_empty())
  due = all_actions.filter(action => date_in(action) <= last_day)
  later_stops = @stops(@failures).count((_, day) => day > last_day)

  var header = whole.cut_text("\n\n").0.lines().map(line => "{line}")
  left_out = "{counted(later_stops, "stop")} and {counted(all_actions.size - due.size, "action")}"
  header.insert(1, "Showing up to {written(last_day)}, which leaves out {left_out}.")

  var stops = stops_up_to(section(whole, stopping), last_day)
  if not stops.contains(": ") {
    which = if @let_go().is_empty() { "that's listed" } else { "that you're keeping" }
    stops = "Nothing {which} is due to stop by {written(last_day)}."
  }

  var text = header.join("\n")
  for (heading, lines) in [
    (stopping, stops),
    (to_do, due.join("\n\n")),
    (letting_go, stops_up_to(section(whole, letting_go), last_day)),
    (not_checked, section(whole, not_checked).join("\n")),
  ] {
    if not lines.is_empty() { text.add("\n\n{heading}\n{lines}") }
  }

  report.Printout { text: "{text}\n", shows_action: not due.is_empty() }
}

test "with a last day, just the later stops and actions go, and they're counted" (
  world: World,
  pick: Pick,
) {
  model = Model.of(world)
  whole = world.report()
  dates = model.failures.flat_map(failure => [failure.act_by, failure.due, failure.stops])
    + model.charges.map(charge => charge.charged)
  choices = dates.filter(day => day > today) + [today + 1, today + 3650]

  // The last day is a date on which something may happen, and then the day before.
  chosen = choices[pick % choices.size]
  for last_day in [chosen, chosen - 1] {
    expect world.report_within(last_day - today) == model.cut_down(whole.trim_end(), last_day)
  }
}

test "no last day hides the renewal of what's kept, once its charge has failed" (world: World) {
  shown = printed_actions(world.report_within(0).text)
  for line in section(world.report(), stopping) {
    (service, some(reason)) = line.trim().cut_text(": ") else continue
    if not reason.ends_with("hasn't renewed it") { continue }
    expect shown.any(it => it.task == "renew {service} by hand." and it.when.starts_with("NOW"))
  }
}
