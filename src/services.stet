// The things that can stop, and the providers that run them.

pub table Provider | url_variable: Str {
  registrar        | "REGISTRAR_URL"
  host             | "HOST_URL"
}

// All the reminders that one provider sends to one address count as a service, named by the
// address.
pub table Kind        | label: Str                     | provider: Provider {
  domain              | "domain"                       | :registrar
  plan                | "plan"                         | :host
  dns_zone            | "DNS zone"                     | :host
  website             | "website"                      | :host
  mailbox             | "mailbox"                      | :host
  registrar_reminders | "registrar's reminder mail to" | :registrar
  host_reminders      | "host's reminder mail to"      | :host
}

pub data Service { kind: Kind, name: Text }

// A key for sorting services, by kind and then by name.
pub fn Service.order(self) -> (Int, Text) { (Int(@kind), @name) }
