// What a drop lets go, and what keeps a dropped service.
import server/scenarios { CommandResult, Peers, move_clock, run_command, set_peer }
import ../main { with_providers }
import ../sections { actions_in, letting_go, not_checked, section, stopping, to_do }
import ./providers { Card, Domain, Plan, Providers, a_org, b_org }
import ./runs { ann_unchecked, drop_b, run_with }

// One card, which expires this month, pays for both domains.
const card = Card { last4: "4242", expires: "2027-01" }

with scenarios

with Peers = Providers {
  domains: [Domain { ..a_org, card }, Domain { ..b_org, expires_on: "2027-03-01", card }],
}

const gala = Plan {
  name: "Gala",
  id: "3",
  renews_on: "2027-04-01",
  cycle_months: 12,
  websites: ["b.org"],
}

const drop_gala: [Str] = [drop_b, "drop plan Gala #3", "drop website b.org"]
const visa = "Visa 4242 (expiry 2027-01)"
const b_stops = "  domain b.org: {visa} isn't valid for the charge on 2027-02-15"
const card_in_february = "1. Before 2027-02-15 (in 39 days): replace {visa} at the registrar."

const actions_without_b: List<Text> = [
  "1. Before 2027-02-15 (in 39 days): turn off automatic renewal of domain b.org.",
  "   It will then stop on 2027-03-11.",
  "",
  "2. Before 2027-07-12 (in 186 days): replace {visa} at the registrar.",
  "   This saves, from stopping on:",
  "     2027-08-05  domain a.org",
]

test "a dropped domain is let go, and the card's deadline moves later" {
  with_providers(() => {
    report = [
      "What will lapse first, as of 2027-01-07",
      "The registrar lists 2 subscriptions.",
      "The host lists 0 subscriptions.\n",
      stopping,
      "2027-08-05 (in 210 days)",
      "  domain a.org: {visa} isn't valid for the charge on 2027-07-12\n",
      to_do,
      "{actions_without_b.join("\n")}\n",
      letting_go,
      "2027-03-11 (in 63 days)",
      "{b_stops}\n",
      not_checked,
      "{ann_unchecked}\n",
    ]
    expect run_with([drop_b]) == CommandResult { stdout: report.join("\n") }
    expect actions_in(run_command("").stdout) == [card_in_february]
  })
}

test "a website keeps its dropped domain and plan, until it's dropped too" {
  Peers.plans = [gala]
  with_providers(() => {
    kept = run_with(drop_gala[..2])
    for heading in [stopping, to_do, not_checked] {
      expect section(kept.stdout, heading) == section(run_command("").stdout, heading)
    }

    expect section(kept.stdout, letting_go) == [
      "  domain b.org is kept, since website b.org needs it",
      "  plan Gala #3 is kept, since website b.org needs it",
    ]

    gone = run_with(drop_gala)
    expect section(gone.stdout, letting_go) == [
      "2027-03-11 (in 63 days)",
      b_stops,
      "  website b.org: needs domain b.org",
      "2027-04-08 (in 91 days)",
      "  plan Gala #3: it's due on 2027-04-01, and doesn't renew automatically",
    ]
    expect section(gone.stdout, to_do) == actions_without_b
      and section(gone.stdout, not_checked) == [ann_unchecked]
  })
}

test "a kept domain's reminders keep the domain that they go to" {
  mail = "registrar's reminder mail to it@b.org"
  with_providers(() => {
    Peers.registrar_address = "it@b.org"
    kept = run_with([drop_b])
    expect section(kept.stdout, letting_go) == ["  domain b.org is kept, since {mail} needs it"]
    expect actions_in(kept.stdout) == [
      card_in_february,
      "2. Before 2027-03-01 (in 53 days): find a safer address for the {mail}.",
    ]

    Peers.registrar_address = "ann@mail.example"
    Peers.domains[1].contact_email = "it@b.org"
    gone = run_with([drop_b])
    expect section(gone.stdout, letting_go)
      == ["2027-03-11 (in 63 days)", b_stops, "  {mail}: needs domain b.org"]
    expect section(gone.stdout, to_do) == actions_without_b
      and section(gone.stdout, not_checked) == [ann_unchecked]
  })
}

test "a mailbox elsewhere keeps its domain, and is checked for 365 days" {
  (checked, unchecked) = each(
    ("2026-01-07", ""),
    ("2026-01-06", "  mailbox ann@mail.example: you last checked it on 2026-01-06"),
  )
  with_providers(() => {
    run = run_with([
      drop_b,
      "elsewhere mailbox it@b.org checked 2027-01-05",
      "elsewhere mailbox ann@mail.example checked {checked}",
    ])
    expect section(run.stdout, stopping)[..3]
      == ["2027-03-11 (in 63 days)", b_stops, "  mailbox it@b.org: needs domain b.org"]
    expect actions_in(run.stdout) == [card_in_february]
    expect section(run.stdout, to_do).has("     2027-03-11  mailbox it@b.org")
    expect section(run.stdout, letting_go)
      == ["  domain b.org is kept, since mailbox it@b.org needs it"]
    expect section(run.stdout, not_checked).join("\n") == unchecked
  })
}

test "a declared need keeps a domain, unless it names another" {
  with_providers(() => {
    Peers.plans = [
      Plan { name: "Web", renews_on: "2028-03-01", cycle_months: 12, websites: ["a.org"] },
    ]
    kept = run_with([drop_b, "website a.org needs domain b.org"])
    expect section(kept.stdout, stopping)[..3]
      == ["2027-03-11 (in 63 days)", b_stops, "  website a.org: needs domain b.org"]
    expect section(kept.stdout, letting_go)
      == ["  domain b.org is kept, since website a.org needs it"]

    gone = run_with([drop_b, "website a.org needs domain c.org"])
    expect gone.exit_code == 0 and section(gone.stdout, stopping)[0] == "2027-08-05 (in 210 days)"
    expect section(gone.stdout, stopping)[2] == "  website a.org: needs domain a.org"
    expect section(gone.stdout, letting_go) == ["2027-03-11 (in 63 days)", b_stops]
    expect section(gone.stdout, not_checked)
      .has("  line 2 of your decisions names domain c.org, which isn't listed")
  })
}

test "nothing is let go while a provider is missing" {
  Peers.plans = [gala]
  with_providers(() => {
    set_peer("host", :down)
    run = run_with(drop_gala)
    expect run.exit_code == 1
    expect section(run.stdout, letting_go) == ["Nothing is let go until both accounts can be read."]
    expect section(run.stdout, stopping)[..2] == ["2027-03-11 (in 63 days)", b_stops]
    expect actions_in(run.stdout) == [card_in_february]
    expect section(run.stdout, not_checked) == [
      ann_unchecked,
      "  line 2 of your decisions names plan Gala #3, which isn't listed",
      "  line 3 of your decisions names website b.org, which isn't listed",
    ]
  })
}

test "nothing is let go while a provider is only partly read" {
  Peers.plans = [gala]
  with_providers(() => {
    Peers.domains.push(Domain { name: "c.org", flaw: :no_date })
    run = run_with(drop_gala)
    expect section(run.stdout, letting_go) == ["Nothing is let go until both accounts can be read."]
    expect section(run.stdout, to_do) == section(run_command("").stdout, to_do)
    expect not run_with(["website b.org needs domain a.org"]).stdout.contains(letting_go)
  })
}

test "last known entries are enough to let go, and keep their ages" {
  Peers.plans = [gala]
  with_providers(() => {
    move_clock(-72h)
    _ = run_with(drop_gala)
    move_clock(72h)
    set_peer("host", :down)
    run = run_with(drop_gala)
    expect run.exit_code == 1
      and section(run.stdout, letting_go) == [
        "2027-03-11 (in 63 days)",
        b_stops,
        "  website b.org [3 days old]: needs domain b.org",
        "2027-04-08 (in 91 days)",
        "  plan Gala #3 [3 days old]: it's due on 2027-04-01, and doesn't renew automatically",
      ]
  })
}

test "if all that stops is let go, the first section speaks of what's kept" {
  with_providers(() => {
    run = run_with(["drop domain a.org", drop_b])
    expect run.exit_code == 0
    expect section(run.stdout, stopping) == ["Nothing that you're keeping is due to stop."]
    expect actions_in(run.stdout) == [
      "1. Before 2027-02-15 (in 39 days): turn off automatic renewal of domain b.org.",
      "2. Before 2027-07-12 (in 186 days): turn off automatic renewal of domain a.org.",
    ]
    expect section(run.stdout, letting_go) == [
      "2027-03-11 (in 63 days)",
      b_stops,
      "2027-08-05 (in 210 days)",
      "  domain a.org: {visa} isn't valid for the charge on 2027-07-12",
    ]
  })
}

test "an action to turn off a renewal says when the service will then stop" {
  (expires_on, when, then, if_left_on) = each(
    ("2027-02-16", "Before 2027-02-02 (in 26 days)", "2027-02-26", "2031-02-26"),
    (
      "2027-01-20",
      "NOW, since it was needed before 2027-01-06 (1 day ago)",
      "2027-01-30",
      "2027-01-30",
    ),
  )
  with_providers(() => {
    Peers.domains = [a_org, Domain { ..b_org, expires_on }]
    run = run_with([drop_b])
    expect section(run.stdout, to_do)[..3] == [
      "1. {when}: turn off automatic renewal of domain b.org.",
      "   It will then stop on {then}.",
      "",
    ]
    expect section(run.stdout, letting_go)[0].starts_with(if_left_on)
  })
}
