# What Will Lapse First

This command is for the person who looks after a nonprofit's domains and hosting. It reads your accounts
at a domain registrar and a hosting company, and shows which services will stop first and why. A mailbox
may stop, for example, because its domain is paid for by a card that's about to expire. The command then
lists what to do, in date order, with everything that each action would save. It changes nothing at
either provider.

## Trying it
These commands build the program, run it on a made-up nonprofit, and show the first 36 lines. The demo's
dates move with the day that you run it, so yours will differ from those below.

    stet release -o out/lapse
    python3 demo/run.py out/lapse | sed -n 1,36p

On 2027-01-07, the second command printed this:

    What will lapse first, as of 2027-01-07
    The registrar lists 2 subscriptions.
    The host lists 2 subscriptions.

    WHAT STOPS IF NOTHING IS DONE
    2027-02-06 (in 30 days)
      domain gala.example: it's due on 2027-01-27, and doesn't renew automatically
      mailbox tickets@gala.example: needs domain gala.example
    2027-05-17 (in 130 days)
      domain harbor.example: Visa 4242 (expiry 2027-02) isn't valid for the charge on 2027-04-23
      DNS zone harbor.example: needs domain harbor.example
      website harbor.example: needs domain harbor.example
      mailbox admin@harbor.example: needs domain harbor.example
      registrar's reminder mail to admin@harbor.example: needs mailbox admin@harbor.example, which needs domain harbor.example
      host's reminder mail to admin@harbor.example: needs mailbox admin@harbor.example, which needs domain harbor.example
    2027-08-02 (in 207 days)
      plan Web #3: it's due on 2027-07-26, and doesn't renew automatically
    2028-03-26 (in 444 days)
      plan Mail #7: Mastercard 4444 (expiry 2028-02) isn't valid for the charge on 2028-03-19

    WHAT TO DO
    1. Before 2027-01-27 (in 20 days): renew domain gala.example by hand.
       It's due again on 2028-01-27, and each term after that, unless it's made automatic.
       This saves, from stopping on:
         2027-02-06  domain gala.example
         2027-02-06  mailbox tickets@gala.example

    2. Before 2027-04-23 (in 106 days): replace Visa 4242 (expiry 2027-02) at the registrar.
       This saves, from stopping on:
         2027-05-17  domain harbor.example
         2027-05-17  DNS zone harbor.example
         2027-05-17  website harbor.example
         2027-05-17  mailbox admin@harbor.example
         2027-05-17  mailbox tickets@gala.example (if you also do 1)
         2027-05-17  registrar's reminder mail to admin@harbor.example
         2027-05-17  host's reminder mail to admin@harbor.example

Leave out the `sed` to see the other four actions, and a last section, WHAT COULDN'T BE CHECKED, which
names what you have to look into yourself. The demo then runs again with the host switched off.

A service stops at the end of its grace period, or when something that it needs stops. "If you also do 1"
means that the mailbox stops by that day anyway, unless action 1 is taken too.

Something that isn't automatic, or has no card, has to be renewed by hand each term. Only the next renewal
is an action, even if later ones are overdue too, and it says when the one after that is due. If one
payment, with its grace period, wouldn't last until a line's date, that line says "if you also do 1 every
time". A charge that was already past when the account was read, and hasn't moved the renewal date, is
taken to have failed. It needs a renewal by hand, even if the card is valid, and that was due on the day
of the charge.

## Running it on your own accounts
Set these variables, and run `out/lapse`.

| Variable | What it is |
|-|-|
| `REGISTRAR_URL`, `HOST_URL` | Where each provider's API is. It has to be https, unless it's on this machine. Redirects aren't followed |
| `REGISTRAR_TOKEN`, `HOST_TOKEN` | Each provider's bearer token |
| `LAPSE_DATA` | The folder for the last known entries. By default it's `lapse` in `$XDG_STATE_HOME` or `~/.local/state` |

The program needs the `stet-tls-…` file that's built beside it, so copy the two together. Without that
file, it exits with 101.

| Exit code | What it means |
|-|-|
| 0 | Both providers were read, their entries were saved, and the report was printed |
| 1 | The report was printed, but a provider wasn't wholly read, or its entries weren't saved. It may still show actions |
| 2 | A setting, an option or the file of decisions is wrong. No provider was called |
| 3 | The report couldn't be printed |
| 4 | All went as for 0, `--within` was given, and an action is shown |
| 101 | The `stet-tls-…` file is missing, or the program has met a bug |
| 102 | Memory ran out |

### When a provider can't be read
Its last known entries stay on the list, marked as in `[3 days old]`.

An empty list counts as not reaching a provider whose last known list has entries, and the report says
which file to remove if the account really is empty. Any other whole list is believed, even a shorter
one, so an entry that a provider wrongly leaves out of it is dropped with no warning.

If some domains or plans are malformed, the provider's last known entries are used. If it has none that
can be read, the good ones are used, and each bad one is named under WHAT COULDN'T BE CHECKED, by its
place in the whole list. Either way nothing is saved for that provider.

## Showing only what's coming up
For a run on a schedule, use `out/lapse --within DAYS`, with or without `--decisions`. DAYS is a whole
number from 0 to 3650, and the *last day* is that many days after today. Stops after it are left out,
whether kept or let go, and so are actions that are due after it. What's overdue, or has already stopped,
stays, and so does the renewal of something kept whose charge has failed. The second line counts the
services whose stops are left out, and the actions:

    Showing up to 2027-02-11, which leaves out 1 stop and 2 actions.

An action that's shown reads just as it does in the whole report. So it lists all that it saves, even
from stopping after the last day, and "if you also do 3" may name an action that's left out. Run without
the option to see that one. The lines about the providers, about what couldn't be checked and about why a
dropped service is kept are always shown, and none of them counts as an action. If the first section is
left empty it says so, and any other empty section goes. The option changes no date and no saved entry.

## Telling it what the providers don't know
Write a text file, and run `out/lapse --decisions FILE`. The command never changes the file, and
nothing in it changes the saved entries. Its lines have three forms:

    # Blank lines, and lines like this one, are skipped. Order and repeats don't matter.
    elsewhere mailbox it@a.org checked 2027-01-05
    website a.org needs domain b.org
    drop plan Old gala #3

Write each service as the report names it, without an age. Case and a final dot don't matter in a host
name or an address, but a plan's name has to be exact. The report prints `�` for a character that isn't
safe to print, and for a space in the name of a domain, DNS zone, website or mailbox, or for such a name
that's empty. A name that's copied from the report works in needs and drop lines, `�` and all.

- **elsewhere** adds a mailbox or website that a third company hosts. It needs the listed domains and
  DNS zones that it's in, and reminders and forwarders to it need it. Neither it nor mail to it is named
  as unchecked. Once its latest checked date is more than 365 days ago, it gets one line that says so.
  If the host lists it too, your line is ignored. If it's kept, needs nothing and nothing needs it, it
  gets a line that says to check its spelling. **That line holds back no drop:** with `give.b.og` for
  `give.b.org`, b.org can still be let go.
- **needs** gives a website, mailbox or DNS zone one more dependency, on a domain, plan, website,
  mailbox or DNS zone. Circles are allowed.
- **drop** says that you can do without a service of those five kinds. It doesn't drop what needs it.

All that you haven't dropped is *kept*. So is whatever a kept service needs, and the reminder mail for a
kept domain or plan, through any chain. The mail to the registrar account's own address counts as reminder
mail, even if each domain has another contact address, and is kept while any domain is. The rest is *let
go*. It moves to WHAT YOU'RE LETTING GO, with the same dates, and has no unchecked lines. That section
begins with why any dropped service is kept, as in `domain b.org is kept, since website b.org needs it`.

The actions are for what's kept, so a card's deadline may move later. A domain or plan that's let go, but
would still be charged to a card, gets an action to turn off its automatic renewal. That action says
when it will then stop, which is the end of that renewal's grace period. This may be years before its
date under WHAT YOU'RE LETTING GO, which is for if nothing is done.

Nothing is let go while a provider's services are missing or only partly read. Last known entries are
enough, unless they're domains that an earlier release saved without the account's address.

A drop or needs line that names a service which isn't listed is ignored, and that name is given under
WHAT COULDN'T BE CHECKED. If the file can't be read, a line is in none of the forms, or a checked date
is later than tomorrow, the command says so and stops, before it calls any provider. It does the
same unless an `elsewhere` line's website is a host name, or its mailbox has one `@`, with something
before it and a host name after. A host name has no ASCII punctuation except `.`, `-`, `_` and `*`.

## What the providers have to answer
These two APIs are this project's own, and haven't been tried against a real company. To use another
API, change src/registrar.stet or src/host.stet. Other fields are ignored. Only `card_id`,
`payment_method`, `forwards_to` and a domain's own `contact_email` may be left out. Those last two
count as left out if they're empty or only spaces. If reminders would go to an account's own address,
and that's blank, the report tells you to set one.

The registrar answers these two calls. Its pages are read from 1 until `total` domains have come. If
there's more than one page, they're all read twice, and the two readings have to agree.

    GET /account
    {"contact_email": "admin@harbor.example",
     "cards": [{"id": "v", "brand": "Visa", "last4": "4242", "exp_year": 2027, "exp_month": 2}]}

    GET /domains?page=1
    {"total": 1,
     "domains": [{"name": "harbor.example", "expires_on": "2027-05-07", "period_years": 1,
                  "auto_renew": true, "card_id": "v", "charge_days_before": 14, "grace_days": 10,
                  "contact_email": "board@harbor.example"}]}

The host answers these two.

    GET /billing
    {"billing_email": "admin@harbor.example",
     "payment_methods": [{"id": "m", "label": "Mastercard 4444", "expires": "2028-02"}]}

    GET /plans
    {"plans": [{"id": "7", "name": "Mail", "renews_on": "2027-01-19", "cycle_months": 1,
                "auto_renew": true, "payment_method": "m", "charge_days_before": 0, "grace_days": 7,
                "dns_zones": ["harbor.example"], "websites": ["www.harbor.example"],
                "mailboxes": [{"address": "info@harbor.example", "forwards_to": "ann@mail.example"}]}]}

## What's proved, and what's only tested
In short, these are proved for any accounts, provided that the run finishes without a panic:
- An automatic renewal is trusted only if its card is valid on the charging date.
- A service never outlasts something that it needs.
- If a provider can't be reached, any saved entries that can be read are used, and their stops show their age.
- The actions are in date order, and whatever is kept and would stop has one that's due in time.
- Nothing that a kept service needs is let go.

All of the proofs rely on three things that are only tested:
- **The report's words and numbers.** The proofs cover what's worked out, and that the lines named below
  are there. They don't cover where a line goes, or the dates, ages, counts, reasons, cards and advice in it.
- **Today.** The report's date, and the time that's saved with the entries, come from the clock.
- **Names.** Tests check which spellings are the same name, what each domain, plan and reminder mail is
  called, which provider it belongs to, and that a name works when it's copied from the report.

The rest of this section has the details, to look up by subject. A *subscription* is a domain or a plan,
and a *lapse* is a renewal that won't happen unless someone acts.

### Reading the accounts
**Proved.** If a provider is read, each well-formed domain or plan is taken in with its own dates, card,
addresses and hosted names. The rest are counted as unreadable, and none is made up. Every reading checks
that the domains add up to each page's `total`, and is refused if they don't.

**Only tested.** A good reply is accepted, the right URLs and fields are read, and no domain is missed if
the list changes between pages.

### Renewals and dependencies
**Proved.** A card is valid through its expiry month. If a charge was already past when the account was
read, the next renewal is a lapse, and nothing else on a valid card is. Each lapse's cause is true, and so
is the following renewal's date for something that never renews by itself.

A service never outlasts its own lapse. It stops only if it has one, or needs something that does, through
any chain. It needs just what these rules say:
- A website, DNS zone or mailbox needs its plan, if it has one, and each listed domain and zone that it's in.
- Forwarded mail and reminders need the mailbox that they go to. If that isn't listed, they need its domain
  and zone. A blank address needs nothing.
- A needs line counts if both of its services are listed.

**Only tested.** A stop is dated at the end of the grace period, and no earlier.

### Letting go
**Proved.** Only dropped services and reminder mail are let go, and all of those that can be are. A kept
subscription keeps its reminder mail, and any kept domain keeps the mail to the registrar account's address.
Nothing is let go while a provider is missing or partly read, or its last known domains lack that address.
A drop never changes the day on which anything stops. No provider is called until the decisions are
accepted, and reading them changes no file.

**Only tested.** Tests check what each line of the file means, which files and names are refused, the lines
that say why something is kept, and that the saved entries don't depend on the decisions.

### Actions
**Proved.** Each lapse of what's kept gets an action, and none is due after a stop that it's meant to
prevent. Each kind of action has its own rules:
- A new card covers the lapses that the old one's expiry causes at that provider, and a renewal by hand
  covers that subscription's other lapses. Each is listed once, is due when its first lapse needs it, and
  saves just the services that its lapses would stop.
- A kept subscription's reminders are to be moved if, and only if, their address stops no later than a
  lapse that they'd warn of. That's due by the earliest renewal date of any lapse that would stop the address.
- Turning off an automatic renewal is due by the day of the charge, and the stop that it gives is the end of
  that renewal's grace period.

**Only tested.** Each action reaches the report in full. Cards, renewals and moves are just for what's kept,
and what's turned off is just the next charge for each thing that's let go. The remarks "due again", "if you
also do" and "every time" are right.

### Last known entries
**Proved.** Entries are called current only if the provider has just answered with them. Only a whole answer
is saved, and it reads back just as it was. An empty one is saved only if the file was just found to be
missing, damaged, empty or under a plain file. If a provider can't be read, lists nothing or lists a
malformed entry, its saved entries are used, provided that there are some and they can be read. Failing
that, a partly read answer's good entries are used.

**Only tested.** Each provider has its own file, the files survive crashes, and runs that overlap keep the
latest answer.

### The report
**Proved.** It's made from both providers' entries, whether current, partly read or last known. A provider
that couldn't be read is named, and is called missing if it has no entries. Every service that stops has a
line, unless that's after the last day of `--within`, and so does each of these:
- a kept website, DNS zone or mailbox of the host's whose domain isn't listed
- an address that kept mail goes to, and that isn't a listed mailbox
- a provider that would send a kept subscription's reminders to a blank address
- a kept service elsewhere that was last checked over 365 days ago, or that's tied to nothing
- a name in a drop or needs line that isn't listed
- a bad entry in a partly read answer that's used

A line that's about a service from last known entries, and says when it stops or what couldn't be checked
for it, is marked with an age. What's elsewhere is never marked.

### What's coming up, and the exit code
**Proved.** The last day is DAYS after today, and each action that's due by then has a line. If a kept
service stops by then, an action is shown. If a kept subscription's charge has failed, its renewal by hand
is shown, unless the clock has gone back since the account was read. A run that prints the report exits with
0 or 4 only if both providers were read and saved. Of those two, it's 4 just if `--within` was given and an
action is shown.

**Only tested.** Later stops and actions are left out, and what's shown reads as it does in the whole report.
Bad values of DAYS are refused, and the saved entries don't depend on the option. A run in which all goes
well does exit with 0 or 4, and not with 1, 2 or 3.

## How it's tested
`stet prove` checks the proofs, and `stet test --scripts` runs these tests, along with each module's own.
Dates and numbers from a provider or a saved file are also checked as they're read, on every run.
- src/model.tests compares the printed report with a plain model, on drawn accounts, decisions and last
  days. It covers every stop, reason, age, action and unchecked name, and what's let go. It also shuffles
  the providers' lists and the decisions, and takes the actions that turn renewals off.
- src/main.tests and src/end_to_end run the command against fake providers, with a file for each subject.
  They try failed calls, half answers, empty lists, malformed entries, damaged files, a full disk, crashes,
  power cuts, simultaneous runs, accounts that change as they're read, and bad settings and decisions.
- src/names.tests draws host names in several alphabets, and compares their spellings.
- src/matching.tests draws odd names for each kind of service, and copies them from the report into needs
  and drop lines.
- test/large_accounts.py runs the built program on 2,000 domains and 2,000 plans, with and without
  15,000 decisions, and with `--within`. test/exit_codes.py runs it with a full output, and without its
  `stet-tls-…` file.

## Finding your way in the code
src/main.stet takes four steps, each in a module of src. NOTES.md has the rules that they have to keep.
1. `decisions` reads your file.
2. `sources` asks each provider, and chooses between its answer and its last known entries.
3. `forecast` decides what stops, what's let go and what to do. It uses `inventory`, `keeping` and
   `actions`, and the inventory uses `matching` to find the services that your file names.
4. `report` puts the forecast into words.
