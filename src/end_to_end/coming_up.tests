// What `--within` shows, what it leaves out, and the exit code that it gives.
import server/scenarios { CommandResult, Peers, run_command, set_disk_fault, set_peer }
import ../main { with_providers }
import ../sections { actions_in, letting_go, not_checked, section, stopping, to_do }
import ./providers { Card, Domain, Providers, a_org, b_org }
import ./runs { ann_unchecked, drop_b, refusal, run_with, saved_entries }

with scenarios

// a.org's card lasts through June, and b.org's has expired.
with Peers = Providers {
  domains: [
    Domain { ..a_org, card: Card { last4: "2222", expires: "2027-06" } },
    Domain { ..b_org, expires_on: "2027-02-01", card: Card { last4: "1111", expires: "2026-12" } },
  ],
}

const b_in_february: List<Text> = [
  "2027-02-11 (in 35 days)",
  "  domain b.org: Visa 1111 (expiry 2026-12) isn't valid for the charge on 2027-01-18",
]

const turn_off_b = "1. Before 2027-01-18 (in 11 days): turn off automatic renewal of domain b.org."

fn second_line(run: CommandResult) -> Text { "{run.stdout.lines()[1]}" }

const replace_b_card: List<Text> = [
  "1. Before 2027-01-18 (in 11 days): replace Visa 1111 (expiry 2026-12) at the registrar.",
  "   This saves, from stopping on:",
  "     2027-02-11  domain b.org",
]

test "a stop on the last day is shown, and what's later is counted" {
  (is_disk_full, exit_code) = each((false, 4), (true, 1))
  with_providers(() => {
    if is_disk_full { set_disk_fault(:full) }
    run = run_command("--within 35")
    expect second_line(run) == "Showing up to 2027-02-11, which leaves out 1 stop and 1 action."
    expect section(run.stdout, stopping) == b_in_february
      and section(run.stdout, to_do) == replace_b_card
    expect run.exit_code == exit_code
  })
}

test "with nothing coming up, only what couldn't be checked is left" {
  with_providers(() => {
    report = [
      "What will lapse first, as of 2027-01-07",
      "Showing up to 2027-01-17, which leaves out 2 stops and 2 actions.",
      "The registrar lists 2 subscriptions.",
      "The host lists 0 subscriptions.\n",
      stopping,
      "Nothing that's listed is due to stop by 2027-01-17.\n",
      not_checked,
      "{ann_unchecked}\n",
    ]
    expect run_command("--within 10") == CommandResult { stdout: report.join("\n") }
  })
}

test "an action on the last day is shown, with the later stop that it prevents" {
  with_providers(() => {
    run = run_command("--within 11")
    expect second_line(run) == "Showing up to 2027-01-18, which leaves out 2 stops and 1 action."
    expect section(run.stdout, stopping) == ["Nothing that's listed is due to stop by 2027-01-18."]
    expect section(run.stdout, to_do) == replace_b_card and run.exit_code == 4
  })
}

test "if nothing is later, only the second line is new" {
  showing = "Showing up to 2037-01-04, which leaves out 0 stops and 0 actions."
  with_providers(() => {
    (run, whole) = (run_command("--within 3650"), run_command(""))
    expect second_line(run) == showing and run.stdout.replace("{showing}\n", "") == whole.stdout
    expect run.exit_code == 4 and whole.exit_code == 0
  })
}

test "what's overdue or has stopped is always shown" {
  Peers.domains[1].expires_on = "2026-12-20"
  with_providers(() => {
    run = run_command("--within 0")
    expect run.exit_code == 4
    expect second_line(run) == "Showing up to 2027-01-07, which leaves out 1 stop and 2 actions."
    expect section(run.stdout, stopping) == [
      "2026-12-30 (8 days ago)",
      "  domain b.org: the charge to Visa 1111 (expiry 2026-12) on 2026-12-06 hasn't renewed it",
    ]
    expect actions_in(run.stdout) == [
      "1. NOW, since it was needed before 2026-12-06 (32 days ago): renew domain b.org by hand.",
    ]
  })
}

test "a later stop is left out even if it's let go" {
  with_providers(() => {
    run = run_with([drop_b], "--within 11")
    expect run.exit_code == 4
    expect second_line(run) == "Showing up to 2027-01-18, which leaves out 2 stops and 1 action."
    expect section(run.stdout, stopping)
      == ["Nothing that you're keeping is due to stop by 2027-01-18."]
    expect section(run.stdout, to_do) == [turn_off_b, "   It will then stop on 2027-02-11."]
    expect not run.stdout.contains(letting_go)
    expect section(run_with([drop_b], "--within 35").stdout, letting_go) == b_in_february
  })
}

test "a stop that needs no action leaves the exit code at 0" {
  with_providers(() => {
    Peers.domains[1].auto_renew = false
    run = run_with([drop_b], "--within 35")
    expect run.exit_code == 0 and section(run.stdout, letting_go)[0] == b_in_february[0]
  })
}

test "last known entries that are coming up are shown, with their age" {
  with_providers(() => {
    _ = run_command("--within 0")
    set_peer("registrar", :down)
    run = run_command("--within 35")
    expect run.exit_code == 1 and run_command("--within 0").exit_code == 1
    expect second_line(run) == "Showing up to 2027-02-11, which leaves out 1 stop and 1 action."
    expect run.stdout.contains("Its entries are the last known, from 2027-01-07 [0 minutes old].")
    expect section(run.stdout, stopping)
      == b_in_february.map(line => line.replace("b.org", "b.org [0 minutes old]"))
  })
}

test "a bad number of days is refused before any provider is called" {
  value = each("-1", "3651", "1.5", "soon", "", "1e3", "0x10", "18446744073709551616")
  with_providers(() => {
    expect refusal(() => run_command("--within {value}")).contains("--within")
  })
}

test "the last day changes no saved entry" {
  with_providers(() => {
    _ = run_command("--within {each(0, 35, 3650)}")
    first = saved_entries()
    _ = run_command("")
    expect saved_entries() == first
  })
}

test "the help explains the last day" {
  with_providers(() => {
    help = run_command("--help").stdout
    for words in ["--within DAYS", "0 to 3650", "the last day", "it's 4"] {
      expect help.contains(words)
    }
  })
}

// Its card is valid, and the day for its charge was yesterday.
const unpaid_b_org = Domain { ..b_org, expires_on: "2027-01-20" }

test "a renewal whose charge has failed is due now, with or without a last day" {
  Peers.domains = [a_org, unpaid_b_org]
  renew_b: List<Text> = [
    "1. NOW, since it was needed before 2027-01-06 (1 day ago): renew domain b.org by hand.",
    "   This saves, from stopping on:",
    "     2027-01-30  domain b.org",
  ]
  with_providers(() => {
    run = run_command("--within 7")
    expect section(run.stdout, to_do) == renew_b and run.exit_code == 4
    expect second_line(run) == "Showing up to 2027-01-14, which leaves out 2 stops and 1 action."
    expect section(run_command("").stdout, to_do)[..3] == renew_b
  })
}

test "a renewal that was never to be charged is due on its own date" {
  by_hand =
    each(Domain { ..unpaid_b_org, auto_renew: false }, Domain { ..unpaid_b_org, card: none })
  Peers.domains = [a_org, by_hand]
  with_providers(() => {
    expect actions_in(run_command("").stdout)[0]
      == "1. Before 2027-01-20 (in 13 days): renew domain b.org by hand."
    expect run_command("--within 7").exit_code == 0
  })
}
