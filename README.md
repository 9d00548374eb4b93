# What Will Lapse First

A command that reads your accounts at a domain registrar and a hosting company, and shows which
services will stop first and why. It then lists what to do, in date order, with everything that each
action would save. It changes nothing at either provider. Here's a part of a report:

    2. Before 2027-04-23 (in 106 days): replace Visa 4242 (expiry 2027-02) at the registrar.
       This saves, from stopping on:
         2027-05-17  domain harbor.example
         2027-05-17  mailbox admin@harbor.example
         2027-05-17  mailbox tickets@gala.example (if you also do 1)

"If you also do 1" means that the mailbox stops by that day anyway, unless action 1 is taken too.
Something that isn't automatic, or has no card, has to be renewed by hand each term. Only the next
renewal is an action, and it says when the one after that is due. It's written `1 every time` where,
paid only once, its subscription would have stopped again by that line's date, grace period included.

## Running it
Build it, and try it on a made-up nonprofit:

    stet release -o out/lapse
    python3 demo/run.py out/lapse

For your own accounts, set these and run `out/lapse`.

| Variable | What it is |
|-|-|
| `REGISTRAR_URL`, `HOST_URL` | Where each provider's API is. It has to be https, unless it's on this machine. Redirects aren't followed |
| `REGISTRAR_TOKEN`, `HOST_TOKEN` | Each provider's bearer token |
| `LAPSE_DATA` | The folder for the last known entries. By default it's `lapse` in `$XDG_STATE_HOME` or `~/.local/state` |

If a provider can't be read, its last known entries stay on the list, marked as in `[3 days old]`.
An empty list counts as not reaching a provider whose last known list has entries, and the report says
which file to remove if the account really is empty. Any other whole list is believed, even a shorter
one, so an entry that a provider wrongly leaves out of it is dropped with no warning.

If some domains or plans are malformed, the provider's last known entries are used. If it has none, the
good ones are, and each bad one is named under WHAT COULDN'T BE CHECKED, by its place in the whole
list. Either way nothing is saved for that provider, and the exit code is 1.

The exit code is 0 if both providers were read and their entries saved, 1 if the report was printed
without that, 2 for a wrong setting or file of decisions, and 3 if the report couldn't be printed.
With `--within`, it's 4 in place of 0 if an action is shown.

## Showing only what's coming up
For a run on a schedule, use `out/lapse --within DAYS`, with or without `--decisions`. DAYS is a whole
number from 0 to 3650, and any other value exits with 2 before any provider is called. The *last day*
is that many days after today. Stops after it are left out, whether kept or let go, and so are actions
that are due after it. What's overdue, or has already stopped, stays. If a charge hasn't renewed
something that's kept, its renewal by hand was due on the day of that charge, so it stays too. The second
line counts the services whose stops are left out, and the actions:

    Showing up to 2027-02-11, which leaves out 1 stop and 2 actions.

The exit code is 4 if an action is shown, and 0 if none is. A run that would exit with 1, 2 or 3 still
does, so a run that exits with 1 may show actions too.

An action that's shown reads just as it does in the whole report. So it lists all that it saves, even
from stopping after the last day, and "if you also do 3" may name an action that's left out. Run without
the option to see that one. What couldn't be checked is always shown. If the first section is left
empty it says so, and any other empty section goes. The option changes no date and no saved entry.

## Telling it what the providers don't know
Write a text file, and run `out/lapse --decisions FILE`. The command never changes the file, and
nothing in it changes the saved entries. Its lines have three forms:

    # Blank lines, and lines like this one, are skipped. Order and repeats don't matter.
    elsewhere mailbox it@a.org checked 2027-01-05
    website a.org needs domain b.org
    drop plan Old gala #3

Write each service as the report names it, without an age. Case and a final dot don't matter in a host
name or an address, but a plan's name has to be exact. The report prints `�` for a character that isn't
safe to print, and for a space in the name of a domain, DNS zone, website or mailbox, or for such a name
that's empty. A name that's copied from the report works in needs and drop lines, `�` and all.

- **elsewhere** adds a mailbox or website that a third company hosts. It needs the listed domains and
  DNS zones that it's in, and reminders and forwarders to it need it. Neither it nor mail to it is named
  as unchecked. Once its latest checked date is more than 365 days ago, it gets one line that says so.
  If the host lists it too, your line is ignored. If it's kept, needs nothing and nothing needs it, it
  gets a line that says to check its spelling. **That line holds back no drop:** with `give.b.og` for
  `give.b.org`, b.org can still be let go.
- **needs** gives a website, mailbox or DNS zone one more dependency, on a domain, plan, website,
  mailbox or DNS zone. Circles are allowed.
- **drop** says that you can do without a service of those five kinds. It doesn't drop what needs it.

All that you haven't dropped is *kept*. So is whatever a kept service needs, and the reminder mail for a
kept domain or plan, through any chain. The mail to the registrar account's own address counts as reminder
mail, even if each domain has another contact address, and is kept while any domain is. The rest is *let
go*. It moves to WHAT YOU'RE LETTING GO, with the same dates, and has no unchecked lines. That section
begins with why any dropped service is kept, as in `domain b.org is kept, since website b.org needs it`.

The actions are for what's kept, so a card's deadline may move later. A domain or plan that's let go, but
would still be charged to a card, gets an action to turn off its automatic renewal. That action says
when it will then stop, which is the end of that renewal's grace period. This may be years before its
date under WHAT YOU'RE LETTING GO, which is for if nothing is done.

Nothing is let go while a provider's services are missing or only partly read. Last known entries are
enough, unless they're domains that an earlier release saved without the account's address.

A drop or needs line that names a service which isn't listed is ignored, and that name is given under
WHAT COULDN'T BE CHECKED. If the file can't be read, a line is in none of the forms, or a checked date
is later than tomorrow, the command says so and exits with 2, before it calls any provider. It does the
same unless an `elsewhere` line's website is a host name, or its mailbox has one `@`, with something
before it and a host name after. A host name has no ASCII punctuation except `.`, `-`, `_` and `*`.

## What the providers have to answer
These two APIs are this project's own, and haven't been tried against a real company. To use another
API, change src/registrar.stet or src/host.stet. Other fields are ignored. Only `card_id`,
`payment_method`, `forwards_to` and a domain's own `contact_email` may be left out. Those last two
count as left out if they're empty or only spaces. If reminders would go to an account's own address,
and that's blank, the report tells you to set one.

The registrar, whose pages are read from 1 until `total` domains have come. If there's more than one
page, they're all read twice, and the two readings have to agree:

    GET /account
    {"contact_email": "admin@harbor.example",
     "cards": [{"id": "v", "brand": "Visa", "last4": "4242", "exp_year": 2027, "exp_month": 2}]}

    GET /domains?page=1
    {"total": 1,
     "domains": [{"name": "harbor.example", "expires_on": "2027-05-07", "period_years": 1,
                  "auto_renew": true, "card_id": "v", "charge_days_before": 14, "grace_days": 10,
                  "contact_email": "board@harbor.example"}]}

The host:

    GET /billing
    {"billing_email": "admin@harbor.example",
     "payment_methods": [{"id": "m", "label": "Mastercard 4444", "expires": "2028-02"}]}

    GET /plans
    {"plans": [{"id": "7", "name": "Mail", "renews_on": "2027-01-19", "cycle_months": 1,
                "auto_renew": true, "payment_method": "m", "charge_days_before": 0, "grace_days": 7,
                "dns_zones": ["harbor.example"], "websites": ["www.harbor.example"],
                "mailboxes": [{"address": "info@harbor.example", "forwards_to": "ann@mail.example"}]}]}

## What's proved
These hold for any accounts, provided that the run finishes without a panic. A *subscription* is a domain
or a plan, and a *lapse* is a renewal that won't happen unless someone acts.

Three things that the rules below rely on are only tested:
- **The report's words and numbers.** The proofs cover what's worked out, and that the lines named below are
  there. They don't cover where a line goes, or the dates, ages, counts, reasons, cards and advice in it.
- **Today.** That the report's date, and the time saved with the entries, come from the clock.
- **Names.** Which spellings count as the same name (case, spaces, accents, `xn--` forms, a final dot), what
  each subscription and its reminder mail are called, that a name works when it's copied from the report,
  and which provider each kind of service belongs to.

**Reading the accounts**
- If a provider is read, each well-formed domain or plan in its replies is taken in, with its own dates,
  card, reminder address and hosted names, and a domain with the account's address too. The rest are
  counted as unreadable, and none is made up.
- The domains, good and bad, add up to each page's `total`.
- *Only tested:* that a good reply is accepted, that the right URLs and fields are read, and that no domain
  is missed if the list changes between pages.

**Renewals**
- An automatic renewal is trusted only if its card is valid on the charging date. A card is valid through
  its expiry month.
- If a charge was already past when the account was read, the next renewal is a lapse.
- Nothing else that's on a valid card is called a lapse, and the cause found for each lapse is true.
- For something that never renews by itself, the date of the following renewal is right too.

**Dependencies**
- A service never outlasts its own lapse, or something that it needs. It stops only if it has a lapse, or
  needs something that does, through any chain.
- A website, DNS zone or mailbox needs its plan, if it has one, and each listed domain and zone that it's in.
- Forwarded mail and reminders need the mailbox that they go to. If that isn't listed, they need its domain
  and zone. A blank address needs nothing.
- A needs line counts if both of its services are listed. There are no other dependencies.
- *Only tested:* that a stop is dated at the end of the grace period, and no earlier.

**Letting go**
- Only dropped services and reminder mail are let go. What a kept service needs is never let go, and nor is
  a kept subscription's reminder mail. While any domain is kept, nor is the mail to the registrar
  account's address, or anything that it needs. All else that could be let go is.
- Nothing is let go while a provider is missing or partly read, or its last known domains lack the
  account's address.
- A drop never changes the day on which anything stops, or hides a lapse that would stop a kept service.
- No provider is called until the decisions are accepted, and reading them changes no file.
- *Only tested:* what each line of the file is taken to mean, which files and names are refused, that the saved
  entries don't depend on the decisions, and the lines that say why something is kept.

**Actions**
- The actions are in date order, and none is due after a stop that it's meant to prevent.
- Each lapse gets an action. A new card covers the lapses that the old one's expiry causes at that provider,
  and a renewal by hand covers that subscription's other lapses.
- Each new card or renewal is listed once, is due when its first lapse needs it, and saves just the services
  that its lapses would stop.
- Reminders are to be moved if, and only if, their address stops no later than a lapse that they'd warn of.
  That's due by the earliest renewal date of any lapse that would stop the address.
- An action to turn off an automatic renewal is due by the day of the charge, and the stop that it gives
  is the end of that renewal's grace period.
- *Only tested:* that every action that's worked out reaches the report, that cards, renewals and moves are
  just for what's kept, and that what's turned off is just the next charge for each thing that's let go. So
  are the remarks "due again", "if you also do" and "every time".

**Last known entries**
- Entries are called current only if the provider has just answered with them.
- Only a whole answer is ever saved. An empty one is saved only if the file was just found to be missing,
  damaged, empty or under a plain file. Any other is saved, or the run doesn't exit with 0 or 4.
- If a provider can't be read, lists nothing or lists a malformed entry, its saved entries are used, provided
  that there are some and they can be read. Failing that, a partly read answer's good entries are used.
- A file reads back just as it was saved.
- *Only tested:* that each provider has its own file, that the files survive crashes, and that runs which
  overlap keep the latest answer.

**The report**
- It's made from both providers' entries, whether current, partly read or last known.
- Every service that stops has a line, unless it stops after the last day of `--within`.
- A provider that couldn't be read is named, and is called missing if it has no entries.
- Each of these has a line too:
  - a kept website, DNS zone or mailbox of the host's whose domain isn't listed
  - an address that kept mail goes to, and that isn't a listed mailbox
  - a provider that would send a kept subscription's reminders to a blank address
  - a kept service elsewhere that was last checked over 365 days ago
  - a kept service elsewhere that needs nothing, and that nothing needs
  - a name in a drop or needs line that isn't listed
  - a bad entry in a partly read answer that's used
- A line about a service's stop, or about what couldn't be checked for it, is marked with an age if the
  service is from last known entries. What's elsewhere is never marked.

**What's coming up**
- The last day is DAYS after today, and no action is left out for its date if it's due by then.
- If a kept service stops by the last day, an action is shown.
- If a kept subscription's charge has failed, its renewal by hand is due before the day on which the
  account was read. So it's shown, unless the clock has since gone back.
- *Only tested:* that later stops and actions are left out, that what's shown reads as it does in the whole
  report, which values are refused, and that the saved entries don't depend on the option.

**The exit code**
- A run that prints the report exits with 0 or 4 only if both providers were read and saved.
- Of those two, it's 4 if `--within` was given and an action is shown, and 0 otherwise.
- *Only tested:* that a run in which all goes well does exit with 0 or 4, and not with 1, 2 or 3.

## What's tested, or checked as it runs
- src/model.tests compares the printed report with a plain model, on drawn decisions and accounts that
  are current, last known or missing. It covers every stop, reason, age, action and unchecked name, and
  what's let go. It also shuffles the providers' lists, and checks that no action's date changes, and
  shuffles and repeats the decisions, and checks that only line numbers do. With a drawn last day, it
  checks that the report is the whole one with just the later stops and actions cut out. It takes the
  actions that turn renewals off, and checks the stops that they gave.
- src/main.tests runs the command against fake providers, with failed calls, half answers, empty lists,
  malformed entries, damaged files, a full disk, crashes, power cuts, simultaneous runs and accounts
  that change as they're read. It also runs it with good and bad files of decisions, and values
  of `--within`, and checks the messages for bad URLs, redirects and folders.
- src/names.tests draws host names in several alphabets, and compares their spellings.
- src/report.tests draws odd names for each kind of service, and copies them from the report into needs
  and drop lines.
- test/large_accounts.py runs the built program on 2,000 domains and 2,000 plans, with and without
  15,000 decisions, and with `--within`.
- Dates and numbers from a provider or a saved file are checked as they're read.
