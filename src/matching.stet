// Matches the names in drop and needs lines to services. People copy those names from the report,
// so what printing does to a name is here too, and a change to it changes the matching as well.
part matching_rules

import printf
import unicode
import ./decisions { Decisions, Mention, Need }
import ./services { Service }

// ## From a service to the report, and back

// What the report calls a service. A host name or an address has to be one word in the decisions,
// so any space in it is shown as U+FFFD, and so is an empty one.
pub fn title(service: Service) -> Text {
  claim result == "{service.kind.label} {service.name}"
    or (service.kind is :domain | :dns_zone | :website | :mailbox
      and (service.name.has(' ') or unicode.trim(service.name).is_empty()))

  Service { kind, name } = service
  if kind is :domain | :dns_zone | :website | :mailbox {
    if unicode.trim(name).is_empty() { return "{kind.label} \u{fffd}" }
    if name.has(' ') { return "{kind.label} {name.replace(" ", "\u{fffd}")}" }
  }

  "{kind.label} {name}"
}

// Names come from the providers, and mustn't be able to forge a line or control the terminal.
pub fn printable(line: Str) -> Text {
  claim result == line + "\n" or line.chars.remaining().any(c => c.is_unsafe_to_print())
  claim result.bytes.last() == '\n'
    and every i in 0..result.size - 1 { result[i] >= ' ' and result[i] != 127 }

  "{printf.replace_control_chars(line)}\n"
}

// What a line is read as naming, if this service's name is copied into it from the report.
fn as_copied(service: Service) -> Service? { decisions.service_named(printable(title(service))) }

// ## Matching

// The drop and needs lines, with each name replaced by the services that it means.
pub type Matched {
  pub readonly needs: List<Need> = [],
  pub readonly drops: Set<Service> = Set(),
  // The names that mean no listed service.
  pub readonly unlisted: List<Mention> = [],
}

pub fn Matched.of(written: Decisions, listed: Set<Service>) -> Matched {
  claim every service: Service {
    result.drops.has(service) == is_drop_meant(written, listed, service)
  }

  claim every need: Need {
    result.needs.has(need) == is_need_meant(written, listed, need)
  }

  claim every mention: Mention {
    result.unlisted.has(mention) == is_unlisted(written, listed, mention)
  }

  // Finding the aliases takes a while, and there's often no name to match.
  if written.drops.is_empty() and written.needs.is_empty() and written.mentions.is_empty() {
    return Matched {}
  }

  aliases = aliases_of(listed)
  Matched {
    needs: match_needs(written.needs, aliases),
    drops: match_drops(written.drops, aliases),
    unlisted: written.mentions.filter(mention => {
      not listed.has(mention.service) and not aliases.has(mention.service)
    }),
  }
}

fn match_drops(names: Set<Service>, aliases: Aliases) -> Set<Service> {
  claim every service: Service {
    result.has(service)
      == any name in names { service == name or has_alias(aliases, name, service) }
  }

  Set.of(names.keys().flat_map(name => meanings(aliases, name)))
}

fn match_needs(lines: [Need], aliases: Aliases) -> List<Need> {
  claim every need: Need {
    result.has(need) == any line in lines {
      (need.service == line.service or has_alias(aliases, line.service, need.service))
        and (need.needed == line.needed or has_alias(aliases, line.needed, need.needed))
    }
  }

  lines.flat_map(line => needs_meant(aliases, line))
}

// The services whose names change as they're copied, by what they're then read as.
type Aliases = Map<Service, List<Service>>

spec fn has_alias(aliases: Aliases, name: Service, service: Service) -> Bool {
  aliases.get(name) is some(services) and services.has(service)
}

fn aliases_of(listed: Set<Service>) -> Aliases {
  claim every name: Service {
    every service: Service {
      has_alias(result, name, service) == (service != name and means(listed, name, service))
    }
  }

  claim every name, _ in result {
    any service in listed { means(listed, name, service) }
  }

  var aliases = Map<Service, List<Service>>()
  for service in listed {
    invariant every a: Service {
      every b: Service {
        has_alias(aliases, a, b) == (not _rest.has(b) and b != a and means(listed, a, b))
      }
    }

    name = as_copied(service) else continue
    if name != service { aliases.get_or_insert(name, []).push(service) }
  }

  aliases
}

fn meanings(aliases: Aliases, name: Service) -> List<Service> {
  claim every service: Service {
    result.has(service) == (service == name or has_alias(aliases, name, service))
  }

  (aliases.get(name) else []) + [name]
}

fn needs_meant(aliases: Aliases, line: Need) -> List<Need> {
  claim every need: Need {
    result.has(need)
      == (meanings(aliases, line.service).has(need.service)
        and meanings(aliases, line.needed).has(need.needed))
  }

  meanings(aliases, line.service).flat_map(service => {
    meanings(aliases, line.needed).map(needed => Need { service, needed })
  })
}
