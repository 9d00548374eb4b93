# Reviews
The second review's bug, and gaps 1, 3, 4 and 14, have since been dealt with. The owner settled the other
gaps as the program stands.

## 2027-01-07, at 5972fde
**No bug found.**

### What I tried
All of it was with the built program, against fake providers.
- 5,000 drawn accounts with decisions and `--within`, against a model written for this review. Every
  stop's date and section, every action with its date and what it saves, the counts and the exit code agreed.
- Charges and stops on either side of today and of the last day, month ends, the years 0 and 9999, circles
  of forwarders, and names that are blank, have control characters or are in other alphabets.
- Replies that were refused, slow, cut short, redirected, compressed, empty, malformed or over 16 MB.
- Saved files that were cut short, swapped, linked or locked, eight runs at once, 100 runs sent a kill
  at a random moment, and a full or closed output.
- Odd values of `--within`, and decisions from a link, a pipe, UTF-16 and the report itself.
- 20,000 domains with 20,000 plans (3 s, 281 MB), 100,000 mailboxes, and a chain of 1,000 forwarders.

### For the owner to decide
None of these breaks a rule, but each could hurt. I saw each one, and the worst come first. Today is
2027-01-07, and domains are charged 14 days ahead.

1. **A scheduled run goes quiet once a charge has failed.** a.org is on a card that expired in December,
   and the run has `--within 7`. If it expires on 2027-01-21, the charge is today, and the run says to
   replace the card NOW and exits with 4. If it expires on 2027-01-20, the charge failed yesterday, and
   the run shows no action and exits with 0. The action has become a renewal by hand, due in 13 days.
   Should a failed charge always be shown?
2. **A shorter list is believed.** The registrar lists a.org and b.org, which is due by hand in 3 days,
   and then only a.org. With `--within 30`, b.org is gone without a word, and the exit code is 0. An
   empty list is believed too if the saved file is damaged, and the damage isn't mentioned. Should
   something that has left the list be named once?
3. **A slip in an `elsewhere` line is silent.** With `elsewhere website https://www.a.org/ checked
   2027-01-05` and `drop domain a.org`, the report says to turn off a.org's renewal, and never mentions
   the website. `www.a.og` does the same. Should something elsewhere that's in no listed domain get a line?
4. **The domain of the account's own address can be let go.** The registrar account's address is
   admin@b.org, and each domain has another contact address. `drop domain b.org` gives an action to turn
   it off, with no warning. Whoever registers b.org next would get the account's mail.
5. **One malformed entry hides every new one, if entries are saved.** With a.org saved, the registrar adds
   new.org, due by hand tomorrow, and a domain with a bad date. new.org isn't shown until that's mended.
   The exit code is 1, and the report does say that the entries are the last known.
6. **Two things to do never make the exit code 4:** "has no address for reminders, so set one", and an
   `elsewhere` check that's two years old. Someone who reads the report only on a 4 won't see them.
7. **Decisions can be skipped with no warning.** With `--decisions one --decisions two`, only the second
   file counts. A file whose lines end in CR alone, and that begins with a comment, is all one comment.
   Likewise `--within soon --within 5` runs, and doesn't exit with 2.
8. **A dropped domain can go on being charged.** If it's automatic and names a card that the account
   doesn't list, there's no action to turn it off. That's wrong if the provider can still charge the card.
9. **Grace periods count as working days.** A domain that expires in 3 days, with 30 days of grace, gives
   "Nothing that's listed is due to stop" with `--within 7`. Its action is shown, and the exit code is 4.
10. **`ann+x@a.org` isn't tied to the plan of `ann@a.org`.** When that plan lapses, no action moves the
    reminders. The address is named as unchecked.
11. **Saved entries belong to the folder.** With the same `LAPSE_DATA` and another organization's URL, an
    outage shows the first one's domains as last known. Any other `host.json` in that folder is saved over.
12. **"If you also do 2" can name an action that `--within` leaves out,** as NOTES.md already asks. The
    report doesn't say that 2 is one of those left out.

## 2027-01-07, at 69eca8a
**One small bug found.** This review looked where the one above didn't.

### The bug: some plans can't be named as the report names them
- **Input.** The host has plan 3, whose name is `Gala` followed by a tab or an invisible direction mark
  (U+200E or U+202C), as pasted text can have. It's due by hand on 2027-01-17, with 7 days of grace.
  Website a.org is on another plan, and would last until 2030-07-05. The report lists `plan Gala� #3`,
  and that's copied into the decisions, as `website a.org needs plan Gala� #3`.
- **Right answer.** The website stops on 2027-01-24, and renewing the plan saves it, as happens when the
  name is plain `Gala`. README.md and the help both say to write a service as the report names it. The
  name does have to be exact, but this is exactly what the report gave.
- **What it did.** It ignored the line, left the website at 2030-07-05, and exited with 0. The same report
  lists `plan Gala� #3` and says `line 1 of your decisions names plan Gala� #3, which isn't listed`.
  `drop plan Gala� #3` is ignored likewise. So there's a warning, but nothing says what to write instead.

### What I tried
All of it was with the built program, against fake providers.
- Following the advice on 1,500 drawn accounts with decisions, by changing the accounts and running again.
  With every action taken, nothing that's kept stopped. With all but one, just what that one "saves"
  stopped, on its dates (5,349 actions). "If you also do" and "every time" were enough, for one drawn
  line of each action. Turning renewals off moved no kept stop.
- Copying 21 odd names of plans and domains from the report into the decisions.
- Odd URLs, tokens, folders and time zones, and https with a good, an untrusted and a misnamed certificate.
- Odd JSON in the fields that are read and in those that are ignored, eleven kinds of HTTP status and
  header, a limit of one call a second, and connections closed between pages.
- 150,000 domains saved and read back in an outage (3 s and 1 s), 60,000 drops (1 s), and 2,000 monthly
  plans on a card that lasts until 9999 (1 s).
- README.md's release and demo, in a fresh clone.

### For the owner to decide
I saw each of these, and the worst come first. They're numbered on from the list above.

13. **A domain that's in use can be let go on old entries.** The host's entries are saved. It then adds
    website b.org to a good plan, and also lists a malformed plan. With `drop domain b.org`, the report
    says to turn off b.org's renewal, though the host has just listed the website. The exit code is 1,
    but the action has no warning. Should a partly read answer hold back drops even if entries are saved?
14. **What's let go can stop years before its date.** b.org is dropped, expires in 30 days, and is on a
    card that's good until 2030. Action 1 turns off its renewal, and WHAT YOU'RE LETTING GO dates it
    2031-02-16. Once action 1 is taken, it stops on 2027-02-16. The first date is for doing nothing, but
    that section doesn't say so. Should the action say when the service will then stop?
15. **An address or a website that's written another way doesn't keep its domain.** A `forwards_to` of
    `x@b.org, y@a.org` is tied only to a.org. Reminders to `Ann <ann@b.org>`, and the websites
    `b.org/shop`, `b.org:8443` and `https://b.org`, are tied to no domain. Each is named as unchecked,
    but none stops with b.org, and `drop domain b.org` says to turn it off.
16. **A mistyped needs line doesn't hold back a drop.** With `drop domain b.org` and `website www.a.org
    needs domain b.org`, where the host lists only a.org, the action is to turn b.org off. The ignored
    line is named, but at the very end of the report.
17. **One odd card hides a whole provider.** A card that nothing uses has a null `last4`. With nothing
    saved, all of the registrar's domains are MISSING, even one that's due by hand in 30 days. A null
    account address does the same. The exit code is 1. Should these be treated like a malformed domain?
18. **Several overdue terms look like one payment.** A monthly plan on a valid card was last due 100 days
    ago, and has 120 days of grace. One renewal by hand is said to save it, and "if you also do 1" counts
    on that until 2031. Nothing says that three more terms are overdue.
19. **Reminders that go round in a circle look safe.** Both providers write to x@a.org, which forwards to
    y@a.org, which forwards back. Nothing is named as unchecked, though the mail may reach nobody.
20. **"Unless it's made automatic" is said of something that already is.** If an automatic domain names a
    card that the account doesn't list, the lasting cure is to give it a card, and no action says so.
21. **The program doesn't start if it's copied by itself,** as to a folder for scheduled jobs. It needs
    the `stet-tls-…` file beside it, and says so, but exits with 101. README.md mentions neither the file
    nor that code. A symbolic link to the program works.
22. **The report gets huge if many plans that are paid by hand list one DNS zone.** With a website in the
    zone on each, 50 plans give 0.5 MB, 200 give 52 MB, and 400 give 436 MB (3 s).
