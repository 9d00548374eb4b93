// The things that can stop, and the providers that run them.
import unicode

pub table Provider | url_variable: Str {
  registrar        | "REGISTRAR_URL"
  host             | "HOST_URL"
}

// All the reminders that one provider sends to one address count as a service, named by the
// address.
pub table Kind        | label: Str                     | provider: Provider {
  domain              | "domain"                       | :registrar
  plan                | "plan"                         | :host
  dns_zone            | "DNS zone"                     | :host
  website             | "website"                      | :host
  mailbox             | "mailbox"                      | :host
  registrar_reminders | "registrar's reminder mail to" | :registrar
  host_reminders      | "host's reminder mail to"      | :host
}

pub data Service { kind: Kind, name: Text }

// A key for sorting services, by kind and then by name.
pub fn Service.order(self) -> (Int, Text) { (Int(@kind), @name) }

// What the report calls it. A host name or an address has to be one word in the decisions, so any
// space in it is shown as U+FFFD, and so is an empty one.
pub fn Service.title(self) -> Text {
  claim result == "{@kind.label} {@name}"
    or (@kind is :domain | :dns_zone | :website | :mailbox
      and (@name.has(' ') or unicode.trim(@name).is_empty()))

  if @kind is :domain | :dns_zone | :website | :mailbox {
    if unicode.trim(@name).is_empty() { return "{@kind.label} \u{fffd}" }
    if @name.has(' ') { return "{@kind.label} {@name.replace(" ", "\u{fffd}")}" }
  }

  "{@kind.label} {@name}"
}
