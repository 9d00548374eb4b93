// Puts the forecast into words.
import printf
import ./actions { Action, LostReminders, Remedy, Savers }
import ./billing { Card, Lapse }
import ./days { Day }
import ./dependencies { Stop, Stops }
import ./inventory { Gap, Inventory }
import ./services { Service }
import ./sources { Source }

type Report { sources: [Source], now: Moment, text: Text = "" }

pub fn text(sources: [Source], now: Moment) -> Text {
  inventory = Inventory.of(sources.filter_map(source => source.snapshot()))
  var report = Report { sources, now }
  report.line("What will lapse first, as of {days.text(days.of(now))}")
  for source in sources { report.add_source(source) }

  report.add_stops(inventory.stops())
  report.add_actions(actions.needed(inventory))
  report.add_gaps(inventory.gaps.keys())
  take report.text
}

// Names come from the providers, and mustn't be able to forge a line or control the terminal.
fn Report.line(edit self, line: Str) { @text.add("{printf.replace_control_chars(line)}\n") }

fn Report.heading(edit self, title: Str) { @text.add("\n{title}\n") }

// An entry that isn't current has its age beside it wherever it's named.
fn Report.name(self, service: Service) -> Text {
  name = "{service.kind.label} {service.name}"
  for source in @sources {
    if source.provider == service.kind.provider and source.knowledge is :last_known(snapshot, _) {
      return "{name} [{age(@now - snapshot.read_at)}]"
    }
  }

  name
}

fn age(elapsed: Duration) -> Text {
  if elapsed < 0s { return "age unknown, as the clock has gone back" }
  minutes = elapsed.seconds() / 60
  if elapsed < 1h { return "{minutes.with_noun("minute")} old" }
  if elapsed < 24h { return "{(minutes / 60).with_noun("hour")} old" }
  "{(minutes / (24 * 60)).with_noun("day")} old"
}

fn Report.date(self, day: Day) -> Text {
  ahead = day - days.of(@now)
  distance = ahead.abs().with_noun("day")
  relative = if ahead > 0 {
    "in {distance}"
  } else if ahead < 0 {
    "{distance} ago"
  } else {
    "today"
  }

  "{days.text(day)} ({relative})"
}

fn Report.add_source(edit self, source: Source) {
  provider = source.provider.name
  match source.knowledge {
    :current(snapshot, save_failure) => {
      @line("The {provider} lists {snapshot.subscriptions.size.with_noun("subscription")}.")
      if save_failure is some(failure) { @line("  Its entries couldn't be saved: {failure}") }
    }
    :last_known(snapshot, why) => {
      @line("The {provider} couldn't be read: {why}")
      read_on = days.text(days.of(snapshot.read_at))
      @line("  Its entries are the last known, from {read_on} [{age(@now - snapshot.read_at)}].")
    }
    :nothing(why, load_failure) => {
      @line("The {provider} couldn't be read: {why}")
      if load_failure is some(failure) { @line("  Nor could its saved entries: {failure}") }
      @line("  Its services are MISSING from this list.")
    }
  }
}

// By date, and then with each subscription ahead of what it takes down.
fn in_order(stops: Stops) -> List<(Service, Stop)> {
  stops.map((service, stop) => (service, stop)).sorted_by(((_, stop)) => {
    (stop.day(), stop.chain.map(link => (Int(link.kind), link.name)))
  })
}

fn Report.add_stops(edit self, stops: Stops) {
  @heading("WHAT STOPS IF NOTHING IS DONE")
  if stops.is_empty() { @line("Nothing that's listed is due to stop.") }

  var previous: Day? = none
  for (service, stop) in in_order(stops) {
    if previous != stop.day() { @line(@date(stop.day())) }
    previous = stop.day()
    @line("  {@name(service)}: {@reason(stop)}")
  }
}

fn Report.reason(self, stop: Stop) -> Text {
  if stop.chain.size == 1 { return lapse_reason(stop.threat.lapse) }
  stop.chain.reversed()[1..].map(needed => "needs {@name(needed)}").join(", which ")
}

fn lapse_reason(lapse: Lapse) -> Text {
  due = days.text(lapse.renewal.due)
  charged = days.text(lapse.renewal.charged)
  match lapse.cause {
    :not_automatic => "it's due on {due}, and doesn't renew automatically"
    :no_card => "it's due on {due}, and has no card to charge"
    :charge_missed(card) => "the charge to {described(card)} on {charged} hasn't renewed it"
    :card_expired(card) => "{described(card)} isn't valid for the charge on {charged}"
  }
}

fn described(card: Card) -> Text { "{card.label} (expiry {card.expires})" }

fn Report.add_actions(edit self, needed: [Action]) {
  if needed.is_empty() { return }
  @heading("WHAT TO DO")
  savers = Savers.of(needed)
  for at, action in needed {
    if at > 0 { @line("") }
    is_late = action.deadline <= days.of(@now)
    urgency = if is_late { "NOW, since it was needed before" } else { "Before" }
    start = "{at + 1}. {urgency} {@date(action.deadline)}"
    match action.task {
      :rescue(rescue) => {
        @add_remedy(start, rescue.remedy, is_late)
        @add_saves(at, rescue.saves, savers)
      }
      :move(lost) => @add_move(start, lost)
    }
  }
}

fn Report.add_remedy(edit self, start: Str, remedy: Remedy, is_late: Bool) {
  match remedy {
    :renew(service) => @line("{start}: renew {@name(service)} by hand.")
    :replace_card(provider, card) => {
      @line("{start}: replace {described(card)} at the {provider.name}.")
      if is_late {
        @line("   A charge to it may have failed already, so pay what's owed too.")
      }
    }
  }
}

fn Report.add_saves(edit self, at: Size, saves: Stops, savers: Savers) {
  @line("   This saves, from stopping on:")
  for (service, stop) in in_order(saves) {
    others = savers.needed_on(service, stop.day()).filter(other => other != at)
    numbers = others.map(other => "{other + 1}").join(", ")
    condition = if others.is_empty() { "" } else { " (if you also do {numbers})" }
    @line("     {days.text(stop.day())}  {@name(service)}{condition}")
  }
}

fn Report.add_move(edit self, start: Str, lost: LostReminders) {
  cause = lost.stop.threat.service
  @line("{start}: find a safer address for the {@name(lost.mail)}.")
  @line("   That address stops on {days.text(lost.stop.day())} if {@name(cause)} lapses.")
  if lost.about.has(cause) { @line("   So news of that lapse would be lost with it.") }
  @line("   An address outside these accounts saves the reminders for:")
  for service in lost.about { @line("     {@name(service)}") }
}

fn Report.add_gaps(edit self, gaps: [Gap]) {
  if gaps.is_empty() { return }
  @heading("WHAT COULDN'T BE CHECKED")
  for gap in gaps {
    @line(match gap {
      :domain_of(service) =>
        "  {@name(service)}: its domain isn't on this list, so check who renews it"
      :mailbox(address, service) => {
        "  {@name(service)}: {address} isn't a mailbox on this list, so check that someone reads it"
      }
    })
  }
}
