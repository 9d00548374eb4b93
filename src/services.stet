// The things that can stop, and the providers that run them.

pub type Provider = registrar | host

pub table Kind | label: Str | provider: Provider {
  domain       | "domain"   | :registrar
  plan         | "plan"     | :host
  dns_zone     | "DNS zone" | :host
  website      | "website"  | :host
  mailbox      | "mailbox"  | :host
}

pub data Service { kind: Kind, name: Text }
