# Notes

## Rules that must always hold
1. An automatic renewal is trusted only if its card is valid on the charging date.
2. A service never outlasts something it depends on.
3. When a provider can't be reached, its last known entries remain on the list with their age. An empty
   or partly read answer never replaces them.
4. The actions are in date order, and none is dated after the stop that it's meant to prevent. No
   action's date depends on the order of a provider's list.
5. Each action lists every kept service that it would save, and nothing else.
6. What the command couldn't check is named, and never passed off as safe, unless it's let go or the
   decisions say that it was checked in the last 365 days.
7. What never renews by itself is never shown as needing just one payment.
8. Nothing that a kept service needs is ever let go. While any domain is kept, nor is anything that the
   registrar account's address needs, so nothing is let go while the last known domains lack that address.
9. Neither a drop nor `--within` changes the day that any service stops if nothing is done, and
   `--within` changes no action's date.
10. Neither the decisions nor `--within` changes the saved entries, and the command never changes the
    file of decisions.
11. `--within` leaves out no stop or action that's dated on or before the last day, and never hides the
    renewal of a kept domain or plan whose charge has failed.
12. A service can always be named as the report names it.

## Other rules
These are the ones that neither SPEC.md nor README.md gives.

### Dates and cards
- Days are in UTC. `expires_on` and `renews_on` are the first day that isn't paid for, and a stop
  date is the first day without the service.
- Many registrars switch a domain off before its grace period ends, so no action's date counts on one.
- Later renewals are counted from the next one, so January 31 is followed by February 28 and March 31.
- A charge that falls after the account was last read is trusted if its card is valid, even once
  its day has passed.
- A card that the account doesn't list counts as no card. Of two with one id, the earlier expiry counts.
- Every card expires, so without `--within` every service is listed, unless it's paid past 9999. What
  has already stopped stays on the list for as long as its provider lists it.
- If two lapses stop a service on the same day, either may be given as the reason. Both lapses'
  actions list the service.

### Names and mail
- `xn--bcher-kva.org` is `bücher.org`, and is printed that way. `ann+x@` isn't matched with `ann@`, so
  it's named as unchecked, and isn't tied to a plan.
- A website, mailbox or DNS zone that several plans list needs them all.
- Mailboxes that forward to each other in a circle are taken to keep a copy, and get no warning.
- DNS that neither provider serves isn't named as unchecked, so a third company's bill isn't mentioned.
- Losing the address that gets a service's reminders stops the warnings, and not the service.
- A provider's missing address for reminders is named once, and doesn't change the exit code. A domain
  that was saved with a blank address counts as having none, until the registrar is read again.
- The mail to the registrar account's address is listed if there's a well-formed domain. It only needs a
  safer address for the kept domains whose reminders go to it, even one that's kept just for its sake.

### Reading the providers
- A call has 10 s, and one that may work next time is tried up to three times.
- A refused token, a redirect, a malformed reply, or pages that don't add up or that change as they're
  read count as not reaching the provider. So does a registrar's card year that isn't four digits, a
  reply over 16 MB, or a domain that's listed twice, even if one copy is malformed.
- A domain or plan is malformed if a field is missing or of the wrong kind, its term is over 100 years,
  or its grace period or charging lead is over 3,650 days. It's named as the report would name it, so a
  plan has its id too, if that can be read. A blank name is left out.

### Last known entries
- They never expire, and belong to the folder and not to the URL. So each organization needs its own
  `LAPSE_DATA`. Only their owner can read the files, and they hold no token.
- Runs take turns to read and save each provider. One that can't get its turn within a minute still
  reads the provider and prints the report, but saves nothing for it, and says so.
- A damaged file of entries is reported when it's needed. A file that the disk won't give may still have
  entries, so an empty list isn't believed in its place.

### The decisions
- They're UTF-8. A byte-order mark, CR LF, and spaces around a line or between its words are allowed. A
  host name or an address is one word, and a plan's name is all that follows `plan `. So a comment can't
  follow a decision on its line.
- If the report gives several services one name, apart from a host name's case or final dot, a drop or
  needs line with that name is about all of them. Reminder mail can't be named in the decisions.
- Every bad line is named, and not just the first. A checked date later than tomorrow is refused even on
  a line that would be ignored, and so is an `elsewhere` name in the wrong form. A dot by itself isn't a
  host name.
- A file of decisions that's also a provider's file of saved entries is refused, with exit code 2.
- A name that isn't listed is unchecked once for each line that has it, even if the line's other
  service is let go.
- A service elsewhere isn't "tied to nothing" if what needs it is let go, since that's still on the
  list. Needing itself doesn't count. One that's also due for a check gets both lines.
- While nothing can be let go, any drop, even one that's ignored, gets "Nothing is let go until both
  accounts can be read."
- What's let go and never stops, such as a mailbox elsewhere in nobody's listed domain, has no line.
- A plan that's let go and is listed twice gets one action to turn it off, by the earlier charge. It's
  said to stop when the first of those two renewals' grace periods ends.
- An empty first section says "that you're keeping" if anything is let go, even something that never
  stops. A drop that's ignored, or whose service has to be kept, lets nothing go.

### What's coming up
- Reminder mail counts as a service in the number of stops that `--within` leaves out.
