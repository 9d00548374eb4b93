// What's saved of each provider's answer, and how it's used when that provider can't be read.
import server/scenarios {
  Behavior, PeerResponse, Peers, move_clock, read_file, run_command, set_disk_fault, set_peer,
  set_peer_behavior, write_file,
}
import ../main { with_providers, with_settings }
import ./providers { harbor, harbor_org }

with scenarios
with Peers = harbor()

test "a provider that can't be reached keeps its entries, each with its age" {
  with_providers(() => {
    expect run_command("").exit_code == 0
    move_clock(73h)
    set_peer("host", each(PeerResponse.down, :stall, :status(401), :status(503)))
    _ = run_command("")  // A failed read mustn't make the entries any younger.
    run = run_command("")
    expect run.exit_code == 1
    expect run.stdout.contains("Its entries are the last known, from 2027-01-07 [3 days old].")
    expect run.stdout.contains("mailbox ann@harbor.org [3 days old]: needs domain harbor.org\n")

    // The charge on January 9 came after the reading, on a valid card, so it's still trusted.
    expect run.stdout.contains("2027-10-16 (in 279 days)\n  plan Mail #7 [3 days old]: Amex")
  })
}

test "a current entry shows the age of one that it needs" {
  with_providers(() => {
    _ = run_command("")
    move_clock(2h)
    set_peer("registrar", :down)
    expect run_command("").stdout.contains("ann@harbor.org: needs domain harbor.org [2 hours old]")
  })
}

test "the age counts from when the reading began" {
  with_providers(() => {
    set_peer_behavior("host", Behavior { delay: 8s })
    expect run_command("").exit_code == 0
    move_clock(50s)
    set_peer("host", :down)
    expect run_command("").stdout.contains("from 2027-01-07 [1 minute old].")
  })
}

test "the entries are kept in LAPSE_DATA, or else under XDG_STATE_HOME or HOME" {
  (settings, folder) = each(
    ("LAPSE_DATA=/a XDG_STATE_HOME=/b HOME=/c", "/a"),
    ("XDG_STATE_HOME=/b HOME=/c", "/b/lapse"),
    ("HOME=/c", "/c/.local/state/lapse"),
  )
  with_settings(settings, () => {
    expect run_command("").exit_code == 0
    for provider in ["registrar", "host"] {
      saved = read_file("{folder}/{provider}.json") else panic("nothing was saved")
      expect not saved.contains("placeholder")
    }

    expect_entries_remain()
  })
}

test "half an answer doesn't replace the last whole one" {
  with_providers(() => {
    _ = run_command("")
    saved = read_file("saved/registrar.json")
    Peers.domains = [harbor_org(card_expires: "2030-05")]
    cut_short = `{"total": 1, "domains": [{"name": "harbor.org", "expires_on"`
    body = each("<html>", "\{\}", `{"total": 1, "domains": []}`, cut_short)
    set_peer_behavior("registrar", Behavior { path: "/domains", body })
    run = run_command("")
    expect run.exit_code == 1 and run.stdout.contains("[0 minutes old]: Visa 4242 (expiry 2027-05)")
    expect read_file("saved/registrar.json") == saved
  })
}

test "a whole answer replaces the last known entries" {
  with_providers(() => {
    _ = run_command("")
    Peers.domains = [harbor_org(card_expires: "2030-05")]
    _ = run_command("")
    set_peer("registrar", :down)
    report = run_command("").stdout
    expect report.contains("(expiry 2030-05)") and not report.contains("(expiry 2027-05)")
  })
}

test "damaged saved entries are reported, and replaced by the next answer" {
  with_providers(() => {
    _ = run_command("")
    write_file("saved/host.json", `{"read_at": "2027`)
    set_peer("host", :down)
    run = run_command("")
    expect run.exit_code == 1 and run.stdout.contains("Nor could its saved entries: ")
    expect run.stdout.contains("MISSING")

    set_peer("host", :ok)
    expect run_command("").exit_code == 0
    expect_entries_remain()
  })
}

test "a full disk doesn't hold back the report" {
  with_providers(() => {
    set_disk_fault(:full)
    run = run_command("")
    expect run.exit_code == 1 and run.stdout.contains("Its entries couldn't be saved: ")
    expect run.stdout.contains("mailbox ann@harbor.org: needs domain harbor.org")
  })
}

pub fn expect_entries_remain() {
  for provider in ["registrar", "host"] { set_peer(provider, :down) }
  report = run_command("").stdout
  expect report.count("Its entries are the last known") == 2
  expect report.contains("2027-06-25  domain harbor.org [")
    and report.contains("2027-10-16  plan Mail #7 [")
}

test "no crash, power cut or failed call loses the last known entries" {
  with_providers(() => {
    expect run_command("").exit_code == 0
    _ = simulate(() => run_command(""))
    expect_entries_remain()
  })
}
