// Puts the forecast into words, up to the last day if there is one.
import ./actions { LostReminders, Rescue, Savers }
import ./billing { Card, Lapse }
import ./days { Day }
import ./decisions { Mention }
import ./dependencies { Stop, Stops }
import ./entries { Unreadable }
import ./forecast { Forecast }
import ./gaps { Gap }
import ./keeping { StillNeeded }
import ./matching { printable }
import ./services { Provider, Service }
import ./sources { Source }

pub type DaysAhead = Int where 0 <= it <= 3650

// With no last day, the report looks ahead without a limit.
type Report { forecast: read Forecast, last_day: Day? }

pub data Printout { text: Text, shows_action: Bool }

pub fn printout(forecast: Forecast, days_ahead: DaysAhead? = none) -> Printout {
  // No line is left out.
  claim every line in Report.of(forecast, days_ahead).page().lines {
    result.text.contains(printable(line))
  }

  claim result.shows_action == Report.of(forecast, days_ahead).page().shows_action

  page = Report.of(forecast, days_ahead).page()
  Printout { text: printable_lines(page.lines), shows_action: page.shows_action }
}

fn printable_lines(lines: [Text]) -> Text {
  claim every line in lines { result.contains(printable(line)) }

  var text = ""
  for line in lines { text.add(printable(line)) }

  text
}

const missing = "  Its services are MISSING from this list."

fn Report.of(forecast: Forecast, days_ahead: DaysAhead?) -> Report {
  claim identical(result.forecast, forecast)
  claim match days_ahead {
    some(ahead) => result.last_day is some(last) and last - days.of(forecast.now) == ahead
    none => result.last_day is none
  }

  Report { forecast, last_day: days_ahead.map(ahead => days.of(forecast.now) + ahead) }
}

// Whether the day is after the last one that the report is to show.
spec fn Report.is_beyond(self, day: Day) -> Bool { @last_day is some(last) and day > last }

fn Report.shows(self, day: Day) -> Bool {
  claim result == not @is_beyond(day)

  last = @last_day else return true
  day <= last
}

data Page { lines: List<Text>, shows_action: Bool }

fn Report.page(self) -> Page {
  // Every service that stops by the last day has a line, and so does everything that couldn't be
  // checked.
  claim every service, stop in @forecast.stops {
    @is_beyond(stop.day()) or result.lines.has(@stop_line(service, stop))
  }

  claim every gap in @forecast.gaps { result.lines.has(@gap_line(gap)) }
  claim every source in @forecast.sources { is_accounted_for(source, result.lines) }
  claim every source in @forecast.sources { names_unreadable(source, result.lines) }

  // So does every action that's due by then.
  claim @lists_what_is_due(result.lines)
  claim result.shows_action == any action in @forecast.actions { not @is_beyond(action.deadline) }

  // Nobody is left thinking that there's nothing to do, if a kept service stops by then.
  claim every service, stop in @forecast.stops {
    @forecast.let_go.has(service) or @is_beyond(stop.day()) or result.shows_action
  }

  var lines: List<Text> = ["What will lapse first, as of {days.text(days.of(@forecast.now))}"]
  if @last_day is some(last) { lines.push(showing_line(last, @left_out())) }
  for at, source in @forecast.sources {
    invariant every done in @forecast.sources[..at] { is_accounted_for(done, lines) }

    lines += @source_lines(source)
  }

  to_do = @action_lines()
  shows_action = not to_do.is_empty()
  Page {
    lines: lines + @stopping_lines() + to_do + @letting_go_lines() + @gap_lines(),
    shows_action,
  }
}

// How many services stop after the last day, and how many actions are due after it.
data LeftOut { stops: Int, actions: Int }

fn Report.left_out(self) -> LeftOut {
  claim result.stops == @forecast.stops.count((_, stop) => @is_beyond(stop.day()))
  claim result.actions == @forecast.actions.count(action => @is_beyond(action.deadline))

  LeftOut {
    stops: @forecast.stops.count((_, stop) => not @shows(stop.day())),
    actions: @forecast.actions.count(action => not @shows(action.deadline)),
  }
}

fn showing_line(last_day: Day, left_out: LeftOut) -> Text {
  counts = "{left_out.stops.with_noun("stop")} and {left_out.actions.with_noun("action")}"
  "Showing up to {days.text(last_day)}, which leaves out {counts}."
}

fn heading(title: Str) -> List<Text> { ["", title] }

// An entry that isn't current has its age beside it wherever it's named. What's hosted elsewhere
// is no provider's entry, and has none.
spec fn Report.is_name_of(self, name: Text, service: Service) -> Bool {
  plain = matching.title(service)
  if @forecast.elsewhere.has(service) { return name == plain }
  (name == plain or any source in @forecast.sources {
    source.provider == service.kind.provider and source.knowledge is :last_known(_, _)
  })
    and every source in @forecast.sources {
      if source.provider == service.kind.provider and source.knowledge is :last_known(snapshot, _) {
        name == plain + " [" + age(@forecast.now - snapshot.read_at) + "]"
      }
    }
}

fn Report.name(self, service: Service) -> Text {
  claim @is_name_of(result, service)

  name = matching.title(service)
  if @forecast.elsewhere.has(service) { return name }
  for source in @forecast.sources {
    if source.provider == service.kind.provider and source.knowledge is :last_known(snapshot, _) {
      return "{name} [{age(@forecast.now - snapshot.read_at)}]"
    }
  }

  name
}

fn age(elapsed: Duration) -> Text {
  if elapsed < 0s { return "age unknown, as the clock has gone back" }
  minutes = elapsed.seconds() / 60
  if elapsed < 1h { return "{minutes.with_noun("minute")} old" }
  if elapsed < 24h { return "{(minutes / 60).with_noun("hour")} old" }
  "{(minutes / (24 * 60)).with_noun("day")} old"
}

fn Report.date(self, day: Day) -> Text {
  ahead = day - days.of(@forecast.now)
  distance = ahead.abs().with_noun("day")
  relative = if ahead > 0 {
    "in {distance}"
  } else if ahead < 0 {
    "{distance} ago"
  } else {
    "today"
  }

  "{days.text(day)} ({relative})"
}

// A provider that wasn't read is named, with the reason. If it has no entries, that's said too.
spec fn is_accounted_for(source: Source, lines: [Text]) -> Bool {
  match source.knowledge {
    :current(_, _) | :partial(_, _, _) => true
    :last_known(_, why) => lines.has("The {source.provider.name} couldn't be read: {why}")
    :nothing(why, _) =>
      lines.has("The {source.provider.name} couldn't be read: {why}") and lines.has(missing)
  }
}

fn Report.source_lines(self, source: Source) -> List<Text> {
  claim is_accounted_for(source, result)

  provider = source.provider.name
  var lines = List<Text>()
  match source.knowledge {
    :current(snapshot, save_failure) => {
      lines.push("The {provider} lists {snapshot.subscriptions.size.with_noun("subscription")}.")
      if save_failure is some(failure) { lines.push("  Its entries couldn't be saved: {failure}") }
    }
    :partial(snapshot, unreadable, load_failure) => {
      listed = (snapshot.subscriptions.size + unreadable.size).with_noun("subscription")
      lines.push(
        "The {provider} lists {listed}, and {unreadable.size.with_commas()} couldn't be read."
      )
      if load_failure is some(failure) { lines.push("  Nor could its saved entries: {failure}") }
    }
    :last_known(snapshot, why) => {
      lines.push("The {provider} couldn't be read: {why}")
      read_on = days.text(days.of(snapshot.read_at))
      how_old = age(@forecast.now - snapshot.read_at)
      lines.push("  Its entries are the last known, from {read_on} [{how_old}].")
    }
    :nothing(why, load_failure) => {
      lines.push("The {provider} couldn't be read: {why}")
      if load_failure is some(failure) { lines.push("  Nor could its saved entries: {failure}") }
      lines.push(missing)
    }
  }

  lines
}

data Stopping { service: Service, stop: Stop }

// By date, and then with each subscription ahead of what it takes down.
fn in_order(take stops: List<Stopping>) -> List<Stopping> {
  claim result.size == old stops.size
  claim every entry in old stops { result.has(entry) }

  stops.sorted_by(it => (it.stop.day(), it.stop.chain.map(link => (Int(link.kind), link.name))))
}

// The stops up to the last day, of either what's let go or what's kept.
fn Report.shown_stops(self, are_let_go: Bool) -> List<Stopping> {
  claim every service, stop in @forecast.stops {
    @is_beyond(stop.day())
      or @forecast.let_go.has(service) != are_let_go
      or result.has(Stopping { service, stop })
  }

  in_order(@forecast.stops.filter_map((service, stop) => {
    is_shown = @shows(stop.day()) and @forecast.let_go.has(service) == are_let_go
    if is_shown { Stopping { service, stop } } else { none }
  }))
}

fn Report.stopping_lines(self) -> List<Text> {
  claim every service, stop in @forecast.stops {
    @forecast.let_go.has(service) or @is_beyond(stop.day()) or result.has(@stop_line(service, stop))
  }

  stops = @shown_stops(are_let_go: false)
  var lines = heading("WHAT STOPS IF NOTHING IS DONE")
  if stops.is_empty() { lines.push(@nothing_stops_line()) }
  lines + @dated_lines(stops)
}

fn Report.nothing_stops_line(self) -> Text {
  which = if @forecast.let_go.is_empty() { "that's listed" } else { "that you're keeping" }
  when = if @last_day is some(last) { " by {days.text(last)}" } else { "" }
  "Nothing {which} is due to stop{when}."
}

fn Report.letting_go_lines(self) -> List<Text> {
  claim every service, stop in @forecast.stops {
    not @forecast.let_go.has(service)
      or @is_beyond(stop.day())
      or result.has(@stop_line(service, stop))
  }

  var lines: List<Text> = match @forecast.drops {
    :counted(still_needed) => still_needed.map(need => @still_needed_line(need))
    :held_back => ["Nothing is let go until both accounts can be read."]
  }

  lines += @dated_lines(@shown_stops(are_let_go: true))
  if lines.is_empty() { return [] }
  heading("WHAT YOU'RE LETTING GO") + lines
}

fn Report.still_needed_line(self, need: StillNeeded) -> Text {
  "  {@name(need.service)} is kept, since {@name(need.needed_by)} needs it"
}

fn Report.dated_lines(self, stops: [Stopping]) -> List<Text> {
  claim every it in stops { result.has(@stop_line(it.service, it.stop)) }

  var lines = List<Text>(), previous: Day? = none
  for Stopping { service, stop } in stops {
    if previous != stop.day() { lines.push(@date(stop.day())) }
    previous = stop.day()
    lines.push(@stop_line(service, stop))
  }

  lines
}

fn Report.stop_line(self, service: Service, stop: Stop) -> Text {
  claim result.starts_with("  " + @name(service) + ": ")

  "  {@name(service)}: {@reason(stop)}"
}

fn Report.reason(self, stop: Stop) -> Text {
  if stop.chain.size == 1 { return lapse_reason(stop.threat.lapse) }
  stop.chain.reversed()[1..].map(needed => "needs {@name(needed)}").join(", which ")
}

fn lapse_reason(lapse: Lapse) -> Text {
  due = days.text(lapse.renewal.due)
  charged = days.text(lapse.renewal.charged)
  match lapse.cause {
    :not_automatic => "it's due on {due}, and doesn't renew automatically"
    :no_card => "it's due on {due}, and has no card to charge"
    :charge_missed(card) => "the charge to {described(card)} on {charged} hasn't renewed it"
    :card_expired(card) => "{described(card)} isn't valid for the charge on {charged}"
  }
}

fn described(card: Card) -> Text { "{card.label} (expiry {card.expires})" }

// Whether each action that's due by the last day has a line with its number and its date.
spec fn Report.lists_what_is_due(self, lines: [Text]) -> Bool {
  every at, action in @forecast.actions {
    @is_beyond(action.deadline)
      or any line in lines { line.starts_with(@action_start(at, action.deadline)) }
  }
}

// An action that's shown is printed as it is in the whole report. So it lists all that it saves,
// however late, and says so if that also takes an action that's left out.
fn Report.action_lines(self) -> List<Text> {
  claim @lists_what_is_due(result)
  claim result.is_empty() == every action in @forecast.actions { @is_beyond(action.deadline) }

  needed = @forecast.actions
  if not needed.any(action => @shows(action.deadline)) { return [] }
  var lines = heading("WHAT TO DO")
  savers = Savers.of(needed)
  for at, action in needed {
    if not @shows(action.deadline) { continue }
    if at > 0 { lines.push("") }
    start = @action_start(at, action.deadline)
    match action.task {
      :rescue(rescue) => {
        lines += @remedy_lines(start, rescue, @is_late(action.deadline))
        lines += @saves_lines(at, rescue.saves, savers)
      }
      :move(lost) => lines += @move_lines(start, lost)
      :turn_off(service, then_stops) => lines += @turn_off_lines(start, service, then_stops)
    }
  }

  lines
}

fn Report.is_late(self, deadline: Day) -> Bool { deadline <= days.of(@forecast.now) }

fn Report.action_start(self, at: Size, deadline: Day) -> Text {
  claim result.starts_with("{at + 1}. ") and result.ends_with(@date(deadline))

  urgency = if @is_late(deadline) { "NOW, since it was needed before" } else { "Before" }
  "{at + 1}. {urgency} {@date(deadline)}"
}

fn Report.remedy_lines(self, start: Str, rescue: Rescue, is_late: Bool) -> List<Text> {
  claim result.size > 0 and result[0].starts_with(start)

  match rescue.remedy {
    :renew(service) => {
      var lines: List<Text> = ["{start}: renew {@name(service)} by hand."]
      if rescue.repeats().map(repeat => repeat.due).min() is some(due) {
        again = days.text(due)
        lines.push(
          "   It's due again on {again}, and each term after that, unless it's made automatic."
        )
      }

      lines
    }
    :replace_card(provider, card) => {
      var lines: List<Text> = ["{start}: replace {described(card)} at the {provider.name}."]
      if is_late {
        lines.push("   A charge to it may have failed already, so pay what's owed too.")
      }

      lines
    }
  }
}

fn Report.saves_lines(self, at: Size, saves: Stops, savers: Savers) -> List<Text> {
  var lines: List<Text> = ["   This saves, from stopping on:"]
  saved = saves.map((service, stop) => Stopping { service, stop })
  for Stopping { service, stop } in in_order(saved) {
    others = savers.needed_on(service, stop.day()).filter(other => other != at)
    numbers = others.map(other => {
      wears_off = @forecast.actions[other].wears_off_by(stop.day())
      if wears_off { "{other + 1} every time" } else { "{other + 1}" }
    })

    condition = if others.is_empty() { "" } else { " (if you also do {numbers.join(", ")})" }
    lines.push("     {days.text(stop.day())}  {@name(service)}{condition}")
  }

  lines
}

fn Report.move_lines(self, start: Str, lost: LostReminders) -> List<Text> {
  claim result.size > 0 and result[0].starts_with(start)

  cause = lost.stop.threat.service
  var lines: List<Text> = [
    "{start}: find a safer address for the {@name(lost.mail)}.",
    "   That address stops on {days.text(lost.stop.day())} if {@name(cause)} lapses.",
  ]
  if lost.about.has(cause) {
    lines.push("   So news of that lapse would be lost with it.")
  }

  lines.push("   An address outside these accounts saves the reminders for:")
  lines + lost.about.map(service => "     {@name(service)}")
}

fn Report.turn_off_lines(self, start: Str, service: Service, then_stops: Day) -> List<Text> {
  claim result.size > 0 and result[0].starts_with(start)

  [
    "{start}: turn off automatic renewal of {@name(service)}.",
    "   It will then stop on {days.text(then_stops)}.",
  ]
}

fn Report.gap_lines(self) -> List<Text> {
  claim every gap in @forecast.gaps { result.has(@gap_line(gap)) }
  claim every source in @forecast.sources { names_unreadable(source, result) }

  // All of a provider's subscriptions that have no address share one line.
  distinct = Set.of(@forecast.gaps.map(gap => @gap_line(gap))).into_list()
  lines = @forecast.sources.flat_map(source => unreadable_lines(source)) + distinct
  if lines.is_empty() { return [] }
  heading("WHAT COULDN'T BE CHECKED") + lines
}

spec fn names_unreadable(source: Source, lines: [Text]) -> Bool {
  if source.knowledge is :partial(_, unreadable, _) {
    every entry in unreadable { lines.has(unreadable_line(source.provider, entry)) }
  }
}

fn unreadable_lines(source: Source) -> List<Text> {
  claim names_unreadable(source, result)

  :partial(_, unreadable, _) = source.knowledge else return []
  unreadable.map(entry => unreadable_line(source.provider, entry))
}

fn unreadable_line(provider: Provider, entry: Unreadable) -> Text {
  name = if entry.name is some(known) { " ({known})" } else { "" }
  "  the {provider.name}'s entry {entry.number}{name} couldn't be read: {entry.reason}"
}

fn Report.gap_line(self, gap: Gap) -> Text {
  claim match gap {
    :domain_of(service) => result.starts_with("  " + @name(service) + ": its domain isn't")
    :mailbox(address, service) =>
      result.starts_with("  " + @name(service) + ": " + address + " isn't")
    :no_address(service) =>
      result.starts_with("  the " + service.kind.provider.name + " has no address")
    :checked_long_ago(service, _) => result.starts_with("  " + @name(service) + ": you last")
    :untied(service) => result.starts_with("  " + @name(service) + ": it's tied to nothing")
    :unlisted(mention) => result.ends_with(mention.service.name + ", which isn't listed")
  }

  match gap {
    :domain_of(service) =>
      "  {@name(service)}: its domain isn't on this list, so check who renews it"
    :mailbox(address, service) => {
      "  {@name(service)}: {address} isn't a mailbox on this list, so check that someone reads it"
    }
    :no_address(service) =>
      "  the {service.kind.provider.name} has no address for reminders, so set one"
    :checked_long_ago(service, checked) =>
      "  {@name(service)}: you last checked it on {days.text(checked)}"
    :untied(service) =>
      "  {@name(service)}: it's tied to nothing on this list, so check its spelling"
    :unlisted(Mention { line, service }) => {
      name = "{service.kind.label} {service.name}"  // It's nobody's entry, so it has no age.
      "  line {line} of your decisions names {name}, which isn't listed"
    }
  }
}
