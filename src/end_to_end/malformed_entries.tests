// Lists in which some of the domains or plans are malformed.
import server/scenarios { Peers, read_file, run_command, write_file }
import ../main { with_providers }
import ../sections { not_checked, section, stopping, subscriptions_in }
import ./providers { Domain, Flaw, Plan, Providers, a_org, b_org }

const web = Plan { name: "Web", websites: ["a.org"] }
const undated_b_org = Domain { name: "b.org", flaw: :no_date }

with scenarios
with Peers = Providers { domains: [a_org], plans: [web] }

test "one malformed entry doesn't hide the others" {
  with_providers(() => {
    Peers.domains = [a_org, undated_b_org]
    run = run_command("")
    expect run.exit_code == 1
    expect run.stdout.contains("\nThe registrar lists 2 subscriptions, and 1 couldn't be read.\n")
    expect read_file("saved/registrar.json") is none and read_file("saved/host.json") is not none

    // Apart from the heading and that line, it's the report that a.org alone would get.
    unchecked = "  the registrar's entry 2 (b.org) couldn't be read: expires_on: is null"
    expect section(run.stdout, not_checked).has(unchecked)
    Peers.domains = [a_org]
    expect run.stdout.replace("{unchecked}\n", "").cut_text("\n\n").1
      == run_command("").stdout.cut_text("\n\n").1
  })
}

test "the last known entries are used in place of a list with a malformed one" {
  with_providers(() => {
    _ = run_command("")
    saved = read_file("saved/registrar.json")
    Peers.domains = [Domain { name: "c.org" }, undated_b_org]
    run = run_command("")
    expect run.exit_code == 1 and read_file("saved/registrar.json") == saved
    expect subscriptions_in(run.stdout) == ["Web", "a.org"] and not run.stdout.contains("b.org")
    expect run.stdout.contains(
      "The registrar couldn't be read: domains[1].expires_on: "
        + "the response isn't the expected JSON: is null\n  Its entries are the last known"
    )
  })
}

type Flaws = List<Flaw?> where it.size <= 5
type Saved = nothing | damaged | no_entries | entries

test "a partly read list is never saved, and with no last known one each entry is used or named" (
  flaws: Flaws,
  saved: Saved,
) {
  set_time_limit(120s)
  if flaws.all(flaw => flaw is none) { return }
  files = ["saved/registrar.json", "saved/host.json"]
  with_providers(() => {
    if saved is :no_entries {
      Peers.domains = []
      Peers.plans = []
    }

    if saved is not :nothing { _ = run_command("") }
    if saved is :damaged {
      for file in files { write_file(file, "[") }
    }

    before = files.map(file => read_file(file))

    Peers.domains = []
    Peers.plans = []
    var good = List<Text>(), bad = List<Text>()
    for at, flaw in flaws {
      Peers.domains.push(Domain { name: "D{at}.org", flaw })
      Peers.plans.push(Plan { ..web, name: "P{at}", flaw })
      found = flaw else {
        good += ["d{at}.org", "P{at}"]
        continue
      }

      hides_name = found is :no_name | :not_a_record
      bad.push("  the registrar's entry {at + 1}{if hides_name { "" } else { " (d{at}.org)" }}")
      bad.push("  the host's entry {at + 1}{if hides_name { "" } else { " (P{at} #1)" }}")
    }

    run = run_command("")
    expect run.exit_code == 1 and files.map(file => read_file(file)) == before
    if saved is :entries {
      expect subscriptions_in(run.stdout) == ["Web", "a.org"]
        and not run.stdout.contains("'s entry")
      return
    }

    counts = "{flaws.size.with_noun("subscription")}, and {bad.size / 2} couldn't be read.\n"
    expect run.stdout.count(" lists {counts}") == 2
    expect run.stdout.count("Nor could its saved entries: ")
      == if saved is :damaged { 2 } else { 0 }
    expect subscriptions_in(run.stdout) == good.sorted()
    unchecked = section(run.stdout, not_checked)
    named = unchecked.filter_map(line => {
      (entry, some(_)) = line.cut_text(" couldn't be read: ") else return none
      "{entry}"
    })

    expect named.sorted() == bad.sorted()
  })
}

test "a domain may have 3,650 days of grace, or a term of 100 years" {
  (longest, stops) = each(
    (Domain { ..b_org, grace_days: 3_650 }, "2041-02-13"),
    (Domain { ..b_org, period_years: 100 }, "2127-02-26"),
  )
  Peers.domains = [a_org, longest]
  Peers.plans = []
  with_providers(() => {
    run = run_command("")
    stops_listed = section(run.stdout, stopping)
    expect run.exit_code == 0 and stops_listed[2].starts_with(stops)
    expect stops_listed[3].starts_with("  domain b.org: ")
  })
}

test "a domain with a longer grace period or term is malformed" {
  (too_long, reason) = each(
    (Domain { ..b_org, grace_days: 3_651 }, "grace_days: must be 0 to 3650"),
    (Domain { ..b_org, period_years: 101 }, "period_years: must be 1 to 100"),
  )
  Peers.domains = [a_org, too_long]
  Peers.plans = []
  with_providers(() => {
    run = run_command("")
    expect run.exit_code == 1 and subscriptions_in(run.stdout) == ["a.org"]
    expect section(run.stdout, not_checked)
      .has("  the registrar's entry 2 (b.org) couldn't be read: {reason}")
  })
}
