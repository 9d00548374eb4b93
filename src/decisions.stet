// Reads the administrator's own file, which says what the providers don't know.
import printf
import time
import unicode
import ./days { Day }
import ./names
import ./services { Kind, Service }

pub data Need { service: Service, needed: Service }

// A service that a drop or needs line names, and the number of that line.
pub data Mention { line: Int, service: Service }

pub data Decisions {
  elsewhere: Map<Service, Day> = Map(),  // Each has the latest day on which it was checked.
  needs: List<Need> = [],
  drops: Set<Service> = Set(),
  mentions: List<Mention> = [],
}

pub table Problem | message: LogLine {
  not_utf8        | "isn't UTF-8"
  unknown_form    | "isn't an elsewhere, needs or drop line, as --help describes them"
  checked_later   | "has a checked date that's later than tomorrow"
  not_a_host_name | "has a website that isn't a host name, such as give.a.org"
  not_an_address  | "has a mailbox that isn't an address, such as it@a.org"
}

pub data BadLine { number: Int, problem: Problem }
pub data BadLines { lines: List<BadLine> }

type Decision = elsewhere(Service, checked: Day) | needs(Need) | drop(Service)

pub fn parse(file: [u8], today: Day) -> Decisions {
  var decisions = Decisions {}, bad = List<BadLine>()
  for at, line in (file.strip_prefix("\u{feff}") else file).split('\n').list() {
    decision = decision_on(line, today) catch problem {
      bad.push(BadLine { number: at + 1, problem })
      continue
    }

    decisions.add(decision else continue, at + 1)
  }

  if not bad.is_empty() { fail BadLines { lines: bad } }

  // Otherwise the order of the lines could choose between two reasons that tie.
  decisions.needs.sort_by(need => (need.service.order(), need.needed.order()))
  decisions.elsewhere = Map.of_pairs(
    decisions.elsewhere.map((service, day) => (service, day)).sorted_by(pair => pair.0.order())
  )

  decisions
}

fn Decisions.add(edit self, decision: Decision, line: Int) {
  match decision {
    :elsewhere(service, checked) => {
      edit latest = @elsewhere.get_or_insert(service, checked)
      latest = max(latest, checked)
    }
    :needs(need) => {
      @needs.push(need)
      @mentions.push(Mention { line, service: need.service })
      @mentions.push(Mention { line, service: need.needed })
    }
    :drop(service) => {
      @drops.add(service)
      @mentions.push(Mention { line, service })
    }
  }
}

// What a line is read as naming, if this service's name is copied into it from the report.
fn as_copied(service: Service) -> Service? {
  printed = printf.replace_control_chars(service.title())
  var words = Words { rest: unicode.trim(printed) }
  words.service()
}

// A name means itself, and each listed service that the report calls by it.
spec fn means(listed: Set<Service>, name: Service, service: Service) -> Bool {
  service == name or (listed.has(service) and as_copied(service) == name)
}

spec fn are_drops_meant(written: Decisions, meant: Decisions, listed: Set<Service>) -> Bool {
  every service: Service {
    meant.drops.has(service) == any name in written.drops { means(listed, name, service) }
  }
}

spec fn are_needs_meant(written: Decisions, meant: Decisions, listed: Set<Service>) -> Bool {
  every need: Need {
    meant.needs.has(need) == any line in written.needs {
      means(listed, line.service, need.service) and means(listed, line.needed, need.needed)
    }
  }
}

// Only a name that means a listed service is spared the check that it's listed.
spec fn are_mentions_kept(written: Decisions, meant: Decisions, listed: Set<Service>) -> Bool {
  (every mention in meant.mentions { written.mentions.has(mention) })
    and every mention in written.mentions {
      meant.mentions.has(mention)
        or any service in listed { means(listed, mention.service, service) }
    }
}

// Whether `meant` has the same decisions, about the services that their drop and needs lines mean.
pub spec fn Decisions.resolve_to(self, meant: Decisions, listed: Set<Service>) -> Bool {
  meant.elsewhere == @elsewhere
    and are_drops_meant(self, meant, listed)
    and are_needs_meant(self, meant, listed)
    and are_mentions_kept(self, meant, listed)
}

pub fn Decisions.resolved(self, listed: Set<Service>) -> Decisions {
  claim result.elsewhere == @elsewhere
  claim are_drops_meant(self, result, listed)
  claim are_needs_meant(self, result, listed)
  claim are_mentions_kept(self, result, listed)

  aliases = aliases_of(listed)
  needs = @needs.flat_map(line => needs_meant(aliases, line))
  prove every line in @needs {
    every need: Need {
      needs_meant(aliases, line).has(need)
        == (means(listed, line.service, need.service) and means(listed, line.needed, need.needed))
    }
  }

  prove every need in needs {
    any line in @needs { needs_meant(aliases, line).has(need) }
  }

  Decisions {
    elsewhere: @elsewhere,
    needs,
    drops: Set.of(@drops.keys().flat_map(name => meanings(aliases, name))),
    mentions: @mentions.filter(mention => not aliases.has(mention.service)),
  }
}

// The services whose names change as they're copied, by what they're then read as.
type Aliases = Map<Service, List<Service>>

spec fn has_alias(aliases: Aliases, name: Service, service: Service) -> Bool {
  aliases.get(name) is some(services) and services.has(service)
}

fn aliases_of(listed: Set<Service>) -> Aliases {
  claim every name: Service {
    every service: Service {
      has_alias(result, name, service) == (service != name and means(listed, name, service))
    }
  }

  claim every name, _ in result {
    any service in listed { means(listed, name, service) }
  }

  var aliases = Map<Service, List<Service>>()
  for service in listed {
    invariant every a: Service {
      every b: Service {
        has_alias(aliases, a, b) == (not _rest.has(b) and b != a and means(listed, a, b))
      }
    }

    name = as_copied(service) else continue
    if name != service { aliases.get_or_insert(name, []).push(service) }
  }

  aliases
}

fn meanings(aliases: Aliases, name: Service) -> List<Service> {
  claim every service: Service {
    result.has(service) == (service == name or has_alias(aliases, name, service))
  }

  (aliases.get(name) else []) + [name]
}

fn needs_meant(aliases: Aliases, line: Need) -> List<Need> {
  claim every need: Need {
    result.has(need)
      == (meanings(aliases, line.service).has(need.service)
        and meanings(aliases, line.needed).has(need.needed))
  }

  meanings(aliases, line.service).flat_map(service => {
    meanings(aliases, line.needed).map(needed => Need { service, needed })
  })
}

// Returns none for a line that's skipped.
fn decision_on(line: [u8], today: Day) -> Decision? {
  claim if succeeds and result is some(:elsewhere(_, checked)) { checked <= today + 1 }

  text = unicode.trim(line.utf8() else fail Problem.not_utf8)
  if text.is_empty() or text.starts_with("#") { return none }

  var words = Words { rest: text }
  decision = words.decision() else fail Problem.unknown_form
  if not words.rest.is_empty() { fail Problem.unknown_form }
  if decision is :elsewhere(service, checked) { check_elsewhere(service, checked, today) }
  decision
}

// No provider lists these names, so nothing else would show that one is in the wrong form.
fn check_elsewhere(service: Service, checked: Day, today: Day) {
  if service.kind is :mailbox {
    if not names.is_address(service.name) { fail Problem.not_an_address }
  } else if not names.is_host_name(service.name) {
    fail Problem.not_a_host_name
  }

  if checked > today + 1 { fail Problem.checked_later }
}

// What's left of a line. Each method reads one thing from its start, or returns none.
type Words { rest: Str }

const spaces = ascii_set(" \t")

fn Words.next(edit self) -> Text? {
  text = @rest.trim_start()
  end = text.bytes.find_in(spaces) else text.size
  @rest = text[end..]
  if end == 0 { none } else { text[..end] }
}

// Reads the next word only if it's this one.
fn Words.accept(edit self, word: Str) -> Bool {
  var ahead = copy self
  if ahead.next() != word { return false }
  @rest = ahead.rest
  true
}

fn Words.decision(edit self) -> Decision? {
  if @accept("drop") { return :drop(try @service()) }
  if @accept("elsewhere") {
    service = try @service()
    if service.kind is not :mailbox | :website or not @accept("checked") { return none }
    return :elsewhere(service, (try time.Date.parse(try @next())).day_number())
  }

  service = try @service()
  if service.kind is :domain | :plan or not @accept("needs") { return none }
  :needs(Need { service, needed: try @service() })
}

fn Words.service(edit self) -> Service? {
  kind: Kind = match (try @next())[..] {
    "domain" => :domain
    "plan" => :plan
    "DNS" => if @accept("zone") { :dns_zone } else { return none }
    "website" => :website
    "mailbox" => :mailbox
    else => return none
  }

  if kind is not :plan { return Service { kind, name: names.canonical(try @next()) } }

  // A plan's name may have any words in it, so it's the rest of the line, just as it's written.
  name = try @rest.slice(1, @rest.size)
  @rest = ""
  Service { kind, name }
}
