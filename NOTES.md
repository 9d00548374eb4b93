# Notes

## Open questions
- **Which two providers?** The spec names none. The command reads one domain registrar and one
  hosting company, through JSON APIs that this project defines. A real provider needs
  src/registrar.stet or src/host.stet changed to fit its API.
- **Does a service work during its grace period?** Here it does, and it stops when the grace period
  ends. Many registrars switch a domain off sooner, so the date to act on a renewal never counts on
  the grace period.
- **Does a service depend on the address that gets its reminders?** Here it doesn't: losing the
  address loses the warnings, and not the service. Moving those reminders is an action of its own.

## Rules that must always hold
1. An automatic renewal is trusted only if its card is valid on the charging date.
2. A service never outlasts something it depends on.
3. When a provider can't be reached, its last known entries remain on the list with their age.
4. The actions are in date order, and none is dated after the stop that it's meant to prevent.
5. Each action lists everything that it would save, and nothing else.
6. What the command couldn't check is named, and never passed off as safe.
