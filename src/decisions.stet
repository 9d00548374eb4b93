// Reads the administrator's own file, which says what the providers don't know.
import time
import unicode
import ./days { Day }
import ./names
import ./services { Kind, Service }

pub data Need { service: Service, needed: Service }

// A service that a drop or needs line names, and the number of that line.
pub data Mention { line: Int, service: Service }

// The decisions as they're written. `Matched.of` works out which services their names mean.
pub data Decisions {
  elsewhere: Map<Service, Day> = Map(),  // Each has the latest day on which it was checked.
  needs: List<Need> = [],
  drops: Set<Service> = Set(),
  mentions: List<Mention> = [],
}

pub table Problem | message: LogLine {
  not_utf8        | "isn't UTF-8"
  unknown_form    | "isn't an elsewhere, needs or drop line, as --help describes them"
  checked_later   | "has a checked date that's later than tomorrow"
  not_a_host_name | "has a website that isn't a host name, such as give.a.org"
  not_an_address  | "has a mailbox that isn't an address, such as it@a.org"
}

pub data BadLine { number: Int, problem: Problem }
pub data BadLines { lines: List<BadLine> }

type Decision = elsewhere(Service, checked: Day) | needs(Need) | drop(Service)

pub fn parse(file: [u8], today: Day) -> Decisions {
  var decisions = Decisions {}, bad = List<BadLine>()
  for at, line in (file.strip_prefix("\u{feff}") else file).split('\n').list() {
    decision = decision_on(line, today) catch problem {
      bad.push(BadLine { number: at + 1, problem })
      continue
    }

    decisions.add(decision else continue, at + 1)
  }

  if not bad.is_empty() { fail BadLines { lines: bad } }

  // Otherwise the order of the lines could choose between two reasons that tie.
  decisions.needs.sort_by(need => (need.service.order(), need.needed.order()))
  elsewhere = decisions.elsewhere.map((service, day) => (service, day))
  decisions.elsewhere = Map.of_pairs(elsewhere.sorted_by(((service, _)) => service.order()))

  decisions
}

fn Decisions.add(edit self, decision: Decision, line: Int) {
  match decision {
    :elsewhere(service, checked) => {
      edit latest = @elsewhere.get_or_insert(service, checked)
      latest = max(latest, checked)
    }
    :needs(need) => {
      @needs.push(need)
      @mentions.push(Mention { line, service: need.service })
      @mentions.push(Mention { line, service: need.needed })
    }
    :drop(service) => {
      @drops.add(service)
      @mentions.push(Mention { line, service })
    }
  }
}

// Returns none for a line that's skipped.
fn decision_on(line: [u8], today: Day) -> Decision? {
  claim if succeeds and result is some(:elsewhere(_, checked)) { checked <= today + 1 }

  text = unicode.trim(line.utf8() else fail Problem.not_utf8)
  if text.is_empty() or text.starts_with("#") { return none }

  var words = Words { rest: text }
  decision = words.decision() else fail Problem.unknown_form
  if not words.rest.is_empty() { fail Problem.unknown_form }
  if decision is :elsewhere(service, checked) { check_elsewhere(service, checked, today) }
  decision
}

// No provider lists these names, so nothing else would show that one is in the wrong form.
fn check_elsewhere(service: Service, checked: Day, today: Day) {
  if service.kind is :mailbox {
    if not names.is_address(service.name) { fail Problem.not_an_address }
  } else if not names.is_host_name(service.name) {
    fail Problem.not_a_host_name
  }

  if checked > today + 1 { fail Problem.checked_later }
}

// The service that this text names, if it ends a drop or needs line.
pub fn service_named(text: Str) -> Service? {
  var words = Words { rest: unicode.trim(text) }
  words.service()
}

// What's left of a line. Each method reads one thing from its start, or returns none.
type Words { rest: Str }

const spaces = ascii_set(" \t")

fn Words.next(edit self) -> Text? {
  text = @rest.trim_start()
  end = text.bytes.find_in(spaces) else text.size
  @rest = text[end..]
  if end == 0 { none } else { text[..end] }
}

// Reads the next word only if it's this one.
fn Words.accept(edit self, word: Str) -> Bool {
  var ahead = copy self
  if ahead.next() != word { return false }
  @rest = ahead.rest
  true
}

fn Words.decision(edit self) -> Decision? {
  if @accept("drop") { return :drop(try @service()) }
  if @accept("elsewhere") {
    service = try @service()
    if service.kind is not :mailbox | :website or not @accept("checked") { return none }
    return :elsewhere(service, (try time.Date.parse(try @next())).day_number())
  }

  service = try @service()
  if service.kind is :domain | :plan or not @accept("needs") { return none }
  :needs(Need { service, needed: try @service() })
}

fn Words.service(edit self) -> Service? {
  kind: Kind = match (try @next())[..] {
    "domain" => :domain
    "plan" => :plan
    "DNS" => if @accept("zone") { :dns_zone } else { return none }
    "website" => :website
    "mailbox" => :mailbox
    else => return none
  }

  if kind is not :plan { return Service { kind, name: names.canonical(try @next()) } }

  // A plan's name may have any words in it, so it's the rest of the line, just as it's written.
  name = try @rest.slice(1, @rest.size)
  @rest = ""
  Service { kind, name }
}
