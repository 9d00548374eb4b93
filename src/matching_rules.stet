// What the claims on matching mean. These are written apart from the code that they check.
part of matching

// A name means itself, and each listed service that the report calls by it.
spec fn means(listed: Set<Service>, name: Service, service: Service) -> Bool {
  service == name or (listed.has(service) and as_copied(service) == name)
}

pub spec fn is_drop_meant(written: Decisions, listed: Set<Service>, service: Service) -> Bool {
  any name in written.drops { means(listed, name, service) }
}

pub spec fn is_need_meant(written: Decisions, listed: Set<Service>, need: Need) -> Bool {
  any line in written.needs {
    means(listed, line.service, need.service) and means(listed, line.needed, need.needed)
  }
}

pub spec fn is_unlisted(written: Decisions, listed: Set<Service>, mention: Mention) -> Bool {
  written.mentions.has(mention)
    and not any service in listed { means(listed, mention.service, service) }
}
