// Several runs that share one folder of saved entries.
import tasks
import server/scenarios {
  Behavior, CommandResult, FakeResponse, PeerRequest, Peers, run_command, set_peer,
  set_peer_behavior, start_command, wait,
}
import ../main { harbor_report, with_providers }
import ./last_known { expect_entries_remain }
import ./providers { harbor, harbor_mail, harbor_org, reply_to }

with scenarios
with Peers = harbor()

test "several runs at once each print the report, and leave the entries whole" {
  with_providers(() => {
    runs = simulate(only: [], () => tasks.map_index(3, _ => run_command("")))
    expect runs.all(run => run == CommandResult { stdout: harbor_report })
    expect_entries_remain()
  })
}

test "a slow run doesn't put back entries that a later run has replaced" {
  with_providers(() => {
    set_peer_behavior("registrar", Behavior { path: "/domains", delay: 8s })
    slow = start_command("")
    wait(1s)
    set_peer("registrar", :ok)
    Peers.domains = [harbor_org(card_expires: "2030-05")]
    expect run_command("").stdout.contains("(expiry 2030-05)")
    expect slow.wait_for_exit(1m) == 0

    set_peer("registrar", :down)
    expect run_command("").stdout.contains("(expiry 2030-05)")
  })
}

test "a run that's stuck doesn't hold back another's report" {
  with_providers(() => {
    set_peer_behavior("host", Behavior { delay: 8s })
    stuck = start_command("")
    wait(1s)
    stuck.signal(:stop)
    set_peer("host", :ok)
    run = run_command("")
    expect run.exit_code == 1
    expect run.stdout.contains("The host lists 1 subscription.\n  Its entries couldn't be saved: ")
    expect run.stdout.contains("mailbox ann@harbor.org: needs domain harbor.org")

    stuck.signal(:kill)
    expect run_command("") == CommandResult { stdout: harbor_report }
  })
}

type Seconds = Int where 0 <= it <= 7

// Each reading of an account gets a card that lasts a year longer than the one before. The calls
// take these numbers of seconds, in turn.
shared type SlowProviders { seconds: List<Seconds> = [], readings: Map<Text, Int> = Map() }

SlowProviders is Peers {
  fn respond(edit self, request: PeerRequest) -> FakeResponse {
    path = request.route[1]
    if path == "account" or path == "billing" { @readings.increment(request.peer) }
    year = 2030 + @readings[request.peer]
    reply = reply_to(request, [harbor_org("{year}-05")], [harbor_mail("{year}-09")])
    FakeResponse { ..reply, delay_ms: 1_000 * (@seconds.pop() else 0) }
  }
}

test "however runs overlap, each provider's latest answer is the one that's kept" (
  pauses: [Seconds; 3],
  seconds: [Seconds; 12],
) with Peers = SlowProviders {} {
  set_time_limit(120s)
  with_providers(() => {
    Peers.seconds = seconds.map(delay => delay)
    runs = pauses.map(pause => {
      wait(1s * pause)
      start_command("")
    })

    for run in runs { expect run.wait_for_exit(2m) == 0 }

    for provider in ["registrar", "host"] { set_peer(provider, :down) }
    report = run_command("").stdout
    expect report.contains("Visa 4242 (expiry 2033-05)")
    expect report.contains("Amex 0005 (expiry 2033-09)")
  })
}
