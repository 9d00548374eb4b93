# What Will Lapse First

A command that reads your accounts at a domain registrar and a hosting company, and shows which
services will stop first and why. It then lists what to do, in date order, with everything that each
action would save. It changes nothing at either provider. Here's a part of a report:

    2. Before 2027-04-23 (in 106 days): replace Visa 4242 (expiry 2027-02) at the registrar.
       This saves, from stopping on:
         2027-05-17  domain harbor.example
         2027-05-17  mailbox admin@harbor.example
         2027-05-17  mailbox tickets@gala.example (if you also do 1)

"If you also do 1" means that the mailbox stops by that day anyway, unless action 1 is taken too.

## Running it
Build it, and try it on a made-up nonprofit:

    stet release -o out/lapse
    python3 demo/run.py out/lapse

For your own accounts, set these and run `out/lapse`.

| Variable | What it is |
|-|-|
| `REGISTRAR_URL`, `HOST_URL` | Where each provider's API is. It has to be https, unless it's on this machine |
| `REGISTRAR_TOKEN`, `HOST_TOKEN` | Each provider's bearer token |
| `LAPSE_DATA` | The folder for the last known entries. By default it's `lapse` in `$XDG_STATE_HOME` or `~/.local/state` |

If a provider can't be read, its last known entries stay on the list, marked as in `[3 days old]`.

The exit code is 0 if both providers were read and their entries saved, 1 if the report was printed
without that, 2 for a wrong setting, and 3 if the report couldn't be printed.

## What the providers have to answer
These two APIs are this project's own, and haven't been tried against a real company. To use another
API, change src/registrar.stet or src/host.stet. Other fields are ignored. Only `card_id`,
`payment_method`, `forwards_to` and a domain's own `contact_email` may be left out.

The registrar, whose pages are read from 1 until `total` domains have come:

    GET /account
    {"contact_email": "admin@harbor.example",
     "cards": [{"id": "v", "brand": "Visa", "last4": "4242", "exp_year": 2027, "exp_month": 2}]}

    GET /domains?page=1
    {"total": 1,
     "domains": [{"name": "harbor.example", "expires_on": "2027-05-07", "period_years": 1,
                  "auto_renew": true, "card_id": "v", "charge_days_before": 14, "grace_days": 10,
                  "contact_email": "board@harbor.example"}]}

The host:

    GET /billing
    {"billing_email": "admin@harbor.example",
     "payment_methods": [{"id": "m", "label": "Mastercard 4444", "expires": "2028-02"}]}

    GET /plans
    {"plans": [{"id": "7", "name": "Mail", "renews_on": "2027-01-19", "cycle_months": 1,
                "auto_renew": true, "payment_method": "m", "charge_days_before": 0, "grace_days": 7,
                "dns_zones": ["harbor.example"], "websites": ["www.harbor.example"],
                "mailboxes": [{"address": "info@harbor.example", "forwards_to": "ann@mail.example"}]}]}

## What's proved
- **Renewals.** An automatic renewal is trusted only if its card is valid on the charging date, and
  a card is valid through its expiry month. A renewal is only called a lapse if it has no valid card
  or its charging date has passed. Matching a subscription to its card is only tested.
- **Dependencies.** A service never outlasts its own lapse or something it depends on, and it only
  stops if a chain of dependencies leads to it from a lapse. Collecting the lapses from the accounts,
  and finding the dependencies from the names in them, are only tested.
- **Actions.** They're in date order. Every lapse has one, dated no later than the renewal, and it
  saves just the services that its lapses would stop. Which lapses share an action, what it tells
  you to do, and the actions that move reminders are only tested.
- **Last known entries.** Reading a provider saves only what that provider has just answered. If
  that reading fails and the saved entries can be loaded, they're the ones that are used. That an
  answer is whole, and that the files survive crashes and simultaneous runs, are only tested.

The report's text, with its ages, is only tested too. Dates and numbers from a provider are checked
as they're read. The built program is tested on 2,000 domains and 2,000 plans.
