# Reviews

## 2027-01-07, at 5972fde
**No bug found.**

### What I tried
All of it was with the built program, against fake providers.
- 5,000 drawn accounts with decisions and `--within`, against a model written for this review. Every
  stop's date and section, every action with its date and what it saves, the counts and the exit code agreed.
- Charges and stops on either side of today and of the last day, month ends, the years 0 and 9999, circles
  of forwarders, and names that are blank, have control characters or are in other alphabets.
- Replies that were refused, slow, cut short, redirected, compressed, empty, malformed or over 16 MB.
- Saved files that were cut short, swapped, linked or locked, eight runs at once, 100 runs sent a kill
  at a random moment, and a full or closed output.
- Odd values of `--within`, and decisions from a link, a pipe, UTF-16 and the report itself.
- 20,000 domains with 20,000 plans (3 s, 281 MB), 100,000 mailboxes, and a chain of 1,000 forwarders.

### For the owner to decide
None of these breaks a rule, but each could hurt. I saw each one, and the worst come first. Today is
2027-01-07, and domains are charged 14 days ahead.

1. **A scheduled run goes quiet once a charge has failed.** a.org is on a card that expired in December,
   and the run has `--within 7`. If it expires on 2027-01-21, the charge is today, and the run says to
   replace the card NOW and exits with 4. If it expires on 2027-01-20, the charge failed yesterday, and
   the run shows no action and exits with 0. The action has become a renewal by hand, due in 13 days.
   Should a failed charge always be shown?
2. **A shorter list is believed.** The registrar lists a.org and b.org, which is due by hand in 3 days,
   and then only a.org. With `--within 30`, b.org is gone without a word, and the exit code is 0. An
   empty list is believed too if the saved file is damaged, and the damage isn't mentioned. Should
   something that has left the list be named once?
3. **A slip in an `elsewhere` line is silent.** With `elsewhere website https://www.a.org/ checked
   2027-01-05` and `drop domain a.org`, the report says to turn off a.org's renewal, and never mentions
   the website. `www.a.og` does the same. Should something elsewhere that's in no listed domain get a line?
4. **The domain of the account's own address can be let go.** The registrar account's address is
   admin@b.org, and each domain has another contact address. `drop domain b.org` gives an action to turn
   it off, with no warning. Whoever registers b.org next would get the account's mail.
5. **One malformed entry hides every new one, if entries are saved.** With a.org saved, the registrar adds
   new.org, due by hand tomorrow, and a domain with a bad date. new.org isn't shown until that's mended.
   The exit code is 1, and the report does say that the entries are the last known.
6. **Two things to do never make the exit code 4:** "has no address for reminders, so set one", and an
   `elsewhere` check that's two years old. Someone who reads the report only on a 4 won't see them.
7. **Decisions can be skipped with no warning.** With `--decisions one --decisions two`, only the second
   file counts. A file whose lines end in CR alone, and that begins with a comment, is all one comment.
   Likewise `--within soon --within 5` runs, and doesn't exit with 2.
8. **A dropped domain can go on being charged.** If it's automatic and names a card that the account
   doesn't list, there's no action to turn it off. That's wrong if the provider can still charge the card.
9. **Grace periods count as working days.** A domain that expires in 3 days, with 30 days of grace, gives
   "Nothing that's listed is due to stop" with `--within 7`. Its action is shown, and the exit code is 4.
10. **`ann+x@a.org` isn't tied to the plan of `ann@a.org`.** When that plan lapses, no action moves the
    reminders. The address is named as unchecked.
11. **Saved entries belong to the folder.** With the same `LAPSE_DATA` and another organization's URL, an
    outage shows the first one's domains as last known. Any other `host.json` in that folder is saved over.
12. **"If you also do 2" can name an action that `--within` leaves out,** as NOTES.md already asks. The
    report doesn't say that 2 is one of those left out.
