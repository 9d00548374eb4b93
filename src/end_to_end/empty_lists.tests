// A provider that lists nothing may be at fault, so it's only believed if no entries would be lost.
import server/scenarios {
  Peers, main_host, move_clock, read_file, remove_file, run_command, set_peer, write_file,
}
import ../main { with_providers, with_settings }
import ../sections { subscriptions_in }
import ./providers { Domain, Plan, Providers, a_org, b_org }

const web = Plan { name: "Web", websites: ["a.org"] }

with scenarios
with Peers = Providers { domains: [a_org], plans: [web] }

test "an empty list doesn't erase the last known entries, until their file is removed" {
  (provider, stop) = each(
    ("registrar", "2030-08-05 (in 1,303 days)\n  domain a.org [3 days old]: "),
    ("host", "2027-02-03 (in 24 days)\n  plan Web #1 [3 days old]: "),
  )
  with_providers(() => {
    expect run_command("").exit_code == 0
    file = "saved/{provider}.json"
    saved = read_file(file)
    move_clock(72h)
    if provider == "registrar" { Peers.domains = [] } else { Peers.plans = [] }
    run = run_command("")
    expect run.exit_code == 1 and run.stdout.contains(stop) and read_file(file) == saved
    expect run.stdout.contains(
      "The {provider} couldn't be read: it listed nothing. "
        + "If the account really is empty, remove {file}\n"
    )

    remove_file(file)
    believed = run_command("")
    expect believed.exit_code == 0
    expect believed.stdout.contains("The {provider} lists 0 subscriptions.\n")
  })
}

type EntryCount = Int where 0 <= it <= 3
data Answer { count: EntryCount, is_down: Bool }

test "whatever the providers answer, entries only leave the report for a list that has others" (
  answers: [Answer; 4],
) {
  set_time_limit(120s)
  with_providers(() => {
    var known = List<Text>()
    for round, answer in answers {
      names = List.filled_by(answer.count, at => "n{round}{at}.org")
      Peers.domains = names.map(name => Domain { name })
      Peers.plans = names.map(name => Plan { ..web, name })
      for provider in ["registrar", "host"] {
        set_peer(provider, if answer.is_down { :status(401) } else { :ok })
      }

      is_believed = not answer.is_down and (answer.count > 0 or known.is_empty())
      if is_believed { known = names }
      run = run_command("")
      expect run.exit_code == if is_believed { 0 } else { 1 }
      expect subscriptions_in(run.stdout) == (known + known).sorted()
    }
  })
}

test "no crash or failing disk lets an empty list replace the last known entries" {
  with_providers(() => {
    _ = run_command("")
    Peers.domains = []
    Peers.plans = []
    _ = simulate(() => run_command(""))
    expect subscriptions_in(run_command("").stdout) == ["Web", "a.org"]
  })
}

test "an empty list replaces a damaged file, but not one that can't be opened" {
  with_providers(() => {
    _ = run_command("")
    Peers.plans = []
    main_host().edit_disk(disk => disk.denied = ["saved/host.json"])
    run = run_command("")
    expect run.exit_code == 1
      and run.stdout.contains("The host couldn't be read: it listed nothing")
    expect run.stdout.contains("Nor could its saved entries: ")

    main_host().edit_disk(disk => disk.denied = [])
    expect subscriptions_in(run_command("").stdout) == ["Web", "a.org"]

    write_file("saved/host.json", `{"read_at": "2027`)
    expect run_command("").exit_code == 0
  })
}

test "an empty list is believed where nothing can have been saved"
    with Peers = Providers { domains: [a_org, b_org] } {
  with_settings("LAPSE_DATA=plain/saved", () => {
    write_file("plain", "")
    run = run_command("")
    expect run.stdout.contains("\nThe host lists 0 subscriptions.\n") and run.exit_code == 1
    expect run.stdout.count("\n  Its entries couldn't be saved: ") == 2
    expect not run.stdout.contains("MISSING") and not run.stdout.contains("remove")
  })
}

test "the report only says to remove a file of entries if it's there"
    with Peers = Providers { domains: [a_org, b_org] } {
  (written, is_there) = each(
    ("a", false),
    ("a/b", false),
    ("a/b/c", false),
    ("a/b/c/other.json", false),
    ("a/b/c/host.json/inside", true),
  )
  with_settings("LAPSE_DATA=a/b/c", () => {
    write_file(written, "")
    expect run_command("").stdout.contains("remove a/b/c/host.json") == is_there
  })
}
