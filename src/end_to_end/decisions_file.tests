// How the file of decisions is read, and how the names in it are matched to services.
import server/scenarios {
  CommandResult, Peers, main_host, read_file, run_command, set_peer, write_file,
}
import ../main { with_providers }
import ../sections { actions_in, letting_go, section, stopping, to_do }
import ./providers { Card, Plan, Providers, a_org, b_org }
import ./runs { drop_b, refusal, run_with, saved_entries }

const web = Plan { name: "Web", id: "4", websites: ["a.org"] }

with scenarios
with Peers = Providers { domains: [a_org, b_org] }

test "a bad line is named before any provider is called" {
  line = each(
    "dorp domain a.org",
    "domain a.org needs domain b.org",
    "elsewhere domain c.org checked 2027-01-05",
    "elsewhere mailbox it@b.org checked 2027-01-09",
  )
  with_providers(() => {
    message = refusal(() => run_with([drop_b, "", line]))
    expect message.starts_with("lapse: line 3 of your decisions ") and message.lines().size == 1
  })
}

test "decisions that can't be read are refused" {
  with_providers(() => {
    write_file("folder/locked.txt", drop_b)
    main_host().edit_disk(disk => disk.denied = ["folder/locked.txt"])
    path = each("missing.txt", "folder", "folder/locked.txt")
    expect refusal(() => run_command("--decisions {path}")).contains(path)
  })
}

test "decisions are refused where a provider's entries would be saved over them" {
  path = "saved/{each("registrar", "host")}.json"
  with_providers(() => {
    write_file(path, drop_b)
    expect refusal(() => run_command("--decisions ./{path}")).contains("file of entries")
    expect read_file(path) == drop_b
  })
}

test "an empty file gives the same report as no option" {
  with_providers(() => {
    expect run_with([]) == CommandResult { stdout: run_command("").stdout }
  })
}

test "the help shows each form of decision" {
  with_providers(() => {
    help = run_command("--help").stdout
    for form in ["--decisions FILE", "elsewhere mailbox ", " needs domain ", "drop plan "] {
      expect help.contains(form)
    }
  })
}

test "the decisions change no saved entry, and no run changes their file" {
  Peers.plans = [Plan { name: "Gala", id: "3", websites: ["b.org"] }]
  lines: [Str] = [
    drop_b,
    "drop plan Gala #3",
    "drop website b.org",
    "elsewhere website c.org checked 2027-01-05",
  ]
  with_providers(() => {
    _ = run_command("")
    before = saved_entries()
    expect run_with(lines).exit_code == 0
    _ = simulate(() => run_command("--decisions decisions.txt"))
    expect saved_entries() == before
    expect read_file("decisions.txt") == lines.join("\n")
  })
}

test "a name that isn't listed has no age, and doesn't change the exit code" {
  Peers.plans = [web]
  unchecked = "\n  line 2 of your decisions names domain c.org, which isn't listed\n"
  lines: [Str] = ["# The shop", "website a.org needs domain C.org"]
  with_providers(() => {
    run = run_with(lines)
    expect run.exit_code == 0 and run.stdout == run_command("").stdout + unchecked[1..]
    set_peer("registrar", :down)
    expect run_with(lines).stdout.ends_with(unchecked)
  })
}

test "a plan whose name can't be printed is named as the report names it" {
  exact = each("Gala\t", "Gala\u{200e}")
  card = Card { brand: "MC", last4: "4444", expires: "2030-06" }
  Peers.plans = [Plan { name: exact, id: "3", renews_on: "2027-01-17" }, Plan { ..web, card }]
  printed = "plan Gala\u{fffd} #3"
  name = each(printed, "plan {exact} #3")
  gala_stops: List<Text> = [
    "2027-01-24 (in 17 days)",
    "  {printed}: it's due on 2027-01-17, and doesn't renew automatically",
  ]
  with_providers(() => {
    needed = run_with(["website a.org needs {name}"])
    expect section(needed.stdout, stopping)[..3]
      == gala_stops + ["  website a.org: needs {printed}"]
    expect actions_in(needed.stdout)[0].ends_with("renew {printed} by hand.")
    expect section(needed.stdout, to_do)[4] == "     2027-01-24  website a.org"

    dropped = run_with(["drop {name}"])
    expect section(dropped.stdout, letting_go) == gala_stops
    for run in [needed, dropped] { expect not run.stdout.contains("isn't listed") }
  })
}

test "a website with a space in its name is dropped as the report names it" {
  Peers.domains = [a_org]
  Peers.plans = [Plan { name: "Web", websites: ["my site.a.org"] }]
  website = "website my\u{fffd}site.a.org"
  with_providers(() => {
    report = run_with(["drop {website}"]).stdout
    expect section(report, letting_go)
      == ["2027-02-03 (in 27 days)", "  {website}: needs plan Web #1"]
    expect section(report, to_do)[2..5]
      == ["   This saves, from stopping on:", "     2027-02-03  plan Web #1", ""]
  })
}
