// Each account's own address. The registrar's keeps all that it needs, while any domain is kept.
import server/scenarios { Peers, run_command, set_peer, write_file }
import ../main { with_providers }
import ../sections { actions_in, letting_go, not_checked, section, stopping, to_do }
import ./providers { Domain, Mailbox, Plan, Providers, a_org, b_org }
import ./runs { drop_b, run_with }

with scenarios

// The registrar account's address is in b.org, and neither domain's reminders go there.
with Peers = Providers {
  registrar_address: "admin@b.org",
  domains: [
    Domain { ..a_org, contact_email: "ann@mail.example" },
    Domain { ..b_org, contact_email: "ann@mail.example" },
  ],
}

const admin_mail = "registrar's reminder mail to admin@b.org"
const lasting_visa = "Visa 2222 (expiry 2030-06)"

test "the account's own address keeps its domain, while any domain is kept" {
  with_providers(() => {
    kept = run_with([drop_b])
    expect section(kept.stdout, letting_go)
      == ["  domain b.org is kept, since {admin_mail} needs it"]
    expect section(kept.stdout, stopping)[2..] == [
      "2031-02-26 (in 1,511 days)",
      "  domain b.org: {lasting_visa} isn't valid for the charge on 2031-02-02",
      "  {admin_mail}: needs domain b.org",
    ]
    expect section(kept.stdout, not_checked).has(
      "  {admin_mail}: admin@b.org isn't a mailbox on this list, so check that someone reads it"
    )
    expect section(kept.stdout, to_do) == [
      "1. Before 2030-07-12 (in 1,282 days): replace {lasting_visa} at the registrar.",
      "   This saves, from stopping on:",
      "     2030-08-05  domain a.org",
      "     2031-02-26  domain b.org",
      "     2031-02-26  {admin_mail}",
    ]

    gone = run_with([drop_b, "drop domain a.org"])
    expect section(gone.stdout, stopping) == ["Nothing that you're keeping is due to stop."]
    expect section(gone.stdout, letting_go).last() == "  {admin_mail}: needs domain b.org"
    expect actions_in(gone.stdout) == [
      "1. Before 2027-02-02 (in 26 days): turn off automatic renewal of domain b.org.",
      "2. Before 2027-07-12 (in 186 days): turn off automatic renewal of domain a.org.",
    ]
  })
}

test "the account's last known address keeps its domain too" {
  with_providers(() => {
    _ = run_command("")
    set_peer("registrar", :down)
    age = "[0 minutes old]"
    expect section(run_with([drop_b]).stdout, letting_go)
      == ["  domain b.org {age} is kept, since {admin_mail} {age} needs it"]
  })
}

// As it was saved before the account's address was.
const earlier_entries = `{"read_at":"2027-01-04T09:00:00Z","subscriptions":[{"product":`
  + `{"domain":"b.org"},"terms":{"renews_on":"2027-02-16","months":12,"charge_days_before":14,`
  + `"grace_days":10,"payment":"manual"},"reminders_to":"ann@mail.example"}]}`

test "entries that were saved without the account's address are used, but let nothing go"
    with Peers = Providers { domains: [a_org, b_org] } {
  with_providers(() => {
    write_file("saved/registrar.json", earlier_entries)
    set_peer("registrar", :down)
    run = run_with([drop_b])
    expect section(run.stdout, stopping) == [
      "2027-02-26 (in 50 days)",
      "  domain b.org [3 days old]: it's due on 2027-02-16, and doesn't renew automatically",
    ]
    expect section(run.stdout, letting_go) == ["Nothing is let go until both accounts can be read."]

    set_peer("registrar", :ok)
    expect section(run_with([drop_b]).stdout, letting_go)[1].starts_with("  domain b.org: ")
  })
}

test "the account's address isn't listed if it's blank, or if there are no domains" {
  with_providers(() => {
    if each(true, false) { Peers.registrar_address = " " } else { Peers.domains = [] }
    run = run_with([drop_b])
    expect run.exit_code == 0 and not run.stdout.contains("is kept")
    expect not run.stdout.contains("admin@") and not run.stdout.contains("no address")
  })
}

type OfThree = Int where 0 <= it <= 2

// Domain n is dn.org, and may have a contact address in any of the three.
data DrawnDomain { contact_in: OfThree?, is_dropped: Bool }

test "while any domain is kept, nothing that the account's address needs is let go" (
  drawn: [DrawnDomain; 3],
  account_in: OfThree,
  is_hosted: Bool,
  is_down: Bool,
) {
  set_time_limit(120s)
  address = "admin@d{account_in}.org"
  var needed: List<Text> = ["domain d{account_in}.org", "registrar's reminder mail to {address}"]
  var lines: List<Text> = ["drop plan Mail #1", "drop mailbox {address}"]
  with_providers(() => {
    Peers.registrar_address = address
    Peers.domains = []
    for at, domain in drawn {
      contact_email: Text = domain.contact_in.map(other => "it@d{other}.org") else ""
      Peers.domains.push(Domain { name: "d{at}.org", contact_email })
      if domain.is_dropped { lines.push("drop domain d{at}.org") }
    }

    if is_hosted {
      Peers.plans = [Plan { name: "Mail", mailboxes: [Mailbox { address }] }]
      needed += ["plan Mail #1", "mailbox {address}"]
    }

    if is_down {
      _ = run_command("")
      set_peer("registrar", :down)
    }

    run = run_with(lines)
    heading = if drawn.all(domain => domain.is_dropped) { letting_go } else { stopping }
    listed = section(run.stdout, heading).map(line => "{line.cut(':').0.cut_text(" [").0.trim()}")
    for service in needed { expect listed.has(service) }
  })
}

test "a blank address isn't taken for a real one" {
  Peers.registrar_address = "it@a.org"
  Peers.host_address = " "
  Peers.domains = [
    Domain { ..a_org, expires_on: "2027-09-01", auto_renew: false, card: none, contact_email: "" },
  ]
  mailboxes = [Mailbox { address: "it@a.org", forwards_to: "" }]
  Peers.plans = [Plan { name: "Mail", renews_on: "2028-03-01", cycle_months: 12, mailboxes }]
  with_providers(() => {
    run = run_command("")
    expect run.exit_code == 0 and not run.stdout.contains("host's reminder mail")
    expect run.stdout.contains(
      "Before 2027-09-01 (in 237 days): find a safer address for the registrar's reminder mail to "
        + "it@a.org.\n   That address stops on 2027-09-11 if domain a.org lapses.\n"
    )

    expect run.stdout.ends_with(
      "WHAT COULDN'T BE CHECKED\n  the host has no address for reminders, so set one\n"
    )
  })
}

test "the account's address only has to be safer for the domains whose reminders go to it" {
  Peers.domains[1].contact_email = none
  with_providers(() => {
    report = run_with([drop_b]).stdout
    expect section(report, letting_go) == ["  domain b.org is kept, since {admin_mail} needs it"]
    expect section(report, to_do).last_items(5) == [
      "2. Before 2031-02-16 (in 1,501 days): find a safer address for the {admin_mail}.",
      "   That address stops on 2031-02-26 if domain b.org lapses.",
      "   So news of that lapse would be lost with it.",
      "   An address outside these accounts saves the reminders for:",
      "     domain b.org",
    ]
  })
}

test "an address with a + needs its domain, and not the mailbox without it"
    with Peers = Providers { registrar_address: "ann+x@a.org", domains: [a_org] } {
  Peers.plans = [Plan { name: "Mail", mailboxes: [Mailbox { address: "ann@a.org" }] }]
  mail = "registrar's reminder mail to ann+x@a.org"
  with_providers(() => {
    report = run_command("").stdout
    expect section(report, stopping) == [
      "2027-02-03 (in 27 days)",
      "  plan Mail #1: it's due on 2027-01-27, and doesn't renew automatically",
      "  mailbox ann@a.org: needs plan Mail #1",
      "2030-08-05 (in 1,306 days)",
      "  domain a.org: {lasting_visa} isn't valid for the charge on 2030-07-12",
      "  {mail}: needs domain a.org",
    ]
    expect section(report, to_do)[2..6] == [
      "   This saves, from stopping on:",
      "     2027-02-03  plan Mail #1",
      "     2027-02-03  mailbox ann@a.org",
      "",
    ]
    expect section(report, not_checked)
      .has("  {mail}: ann+x@a.org isn't a mailbox on this list, so check that someone reads it")
  })
}

test "an address that's forwarded in a circle stops with its plan, and gets no warning"
    with Peers = Providers { registrar_address: "x@a.org", host_address: "x@a.org" } {
  mailboxes = [
    Mailbox { address: "x@a.org", forwards_to: "y@a.org" },
    Mailbox { address: "y@a.org", forwards_to: "x@a.org" },
  ]
  Peers.domains = [a_org]
  Peers.plans = [Plan { name: "Mail", mailboxes }]
  with_providers(() => {
    run = run_command("")
    expect section(run.stdout, stopping)[..7].map(line => "{line.cut(':').0}") == [
      "2027-02-03 (in 27 days)",
      "  plan Mail #1",
      "  mailbox x@a.org",
      "  registrar's reminder mail to x@a.org",
      "  host's reminder mail to x@a.org",
      "  mailbox y@a.org",
      "2030-08-05 (in 1,306 days)",
    ]
    expect run.exit_code == 0 and not run.stdout.contains(not_checked)
  })
}
