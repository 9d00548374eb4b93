// Mailboxes and websites that the decisions say a third company hosts.
import server/scenarios { Peers, move_clock, run_command, set_peer }
import ../main { with_providers }
import ../sections { letting_go, not_checked, section }
import ./providers { Plan, Providers, a_org, b_org }
import ./runs { drop_b, refusal, run_with }

with scenarios
with Peers = Providers { domains: [a_org, b_org] }

fn elsewhere(service: Str) -> Text { "elsewhere {service} checked 2027-01-05" }

test "an elsewhere line is refused unless it has a host name or an address" {
  service = each(
    "website https://give.b.org/",
    "website b.org/shop",
    "website b.org:8443",
    "website ann@b.org",
    "mailbox it.b.org",
    "mailbox @b.org",
    "mailbox <it@b.org>",
  )
  wanted = if service.starts_with("website") { "a host name" } else { "an address" }
  with_providers(() => {
    message = refusal(() => run_with([drop_b, elsewhere(service)]))
    expect message.starts_with("lapse: line 2 of your decisions ") and message.contains(wanted)
  })
}

test "an unusual host name or address is accepted, and keeps its domain" {
  service = each("website *.b.org", "website bücher.b.org.", "mailbox o'neil+x@b.org")
  with_providers(() => {
    run = run_with([drop_b, elsewhere(service)])
    expect run.exit_code == 0
    expect section(run.stdout, letting_go)
      == ["  domain b.org is kept, since {service.trim_suffix(".")} needs it"]
  })
}

test "what's elsewhere and tied to nothing is named, but holds back no drop" {
  lines: List<Text> = [
    drop_b,
    elsewhere("website give.b.og"),
    elsewhere("mailbox ann@mail.example"),
  ]
  with_providers(() => {
    run = run_with(lines)
    expect run.exit_code == 0 and section(run.stdout, letting_go)[1].starts_with("  domain b.org: ")
    expect section(run.stdout, not_checked)
      == ["  website give.b.og: it's tied to nothing on this list, so check its spelling"]

    tied = run_with(lines + ["website give.b.og needs domain a.org"])
    expect tied.exit_code == 0 and not tied.stdout.contains(not_checked)
  })
}

test "a mailbox elsewhere never has an age, though the mail to it may" {
  with_providers(() => {
    Peers.plans = [Plan { name: "Web", websites: ["a.org"] }]
    Peers.host_address = "it@a.org"
    _ = run_command("")
    move_clock(72h)
    set_peer("host", :down)
    report = run_with(["elsewhere mailbox it@a.org checked 2026-01-09"]).stdout
    expect report.contains(
      "\n  mailbox it@a.org: needs domain a.org\n  host's reminder mail to it@a.org [3 days old]: "
        + "needs mailbox it@a.org, which needs domain a.org\n"
    )
    expect report.ends_with("\n  mailbox it@a.org: you last checked it on 2026-01-09\n")
  })
}

test "what's elsewhere gets two lines if it's due for a check and tied to nothing" {
  Peers.domains = [a_org]
  with_providers(() => {
    run = run_with(["elsewhere website shop.example checked 2026-01-06"])
    expect section(run.stdout, not_checked).last_items(2) == [
      "  website shop.example: you last checked it on 2026-01-06",
      "  website shop.example: it's tied to nothing on this list, so check its spelling",
    ]
  })
}

test "what's elsewhere is still tied if all that needs it is let go" {
  Peers.domains = [a_org]
  with_providers(() => {
    run = run_with([
      elsewhere("website shop.example"),
      elsewhere("website a.org"),
      "website a.org needs website shop.example",
      "drop website a.org",
    ])
    expect section(run.stdout, letting_go)
      == ["2030-08-05 (in 1,306 days)", "  website a.org: needs domain a.org"]
    expect not run.stdout.contains("shop.example")
  })
}
