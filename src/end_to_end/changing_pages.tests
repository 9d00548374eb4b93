// A registrar whose list of domains changes while its pages are read.
import server/scenarios { FakeResponse, PeerRequest, Peers, run_command, set_peer }
import ../main { with_providers }
import ./providers { Domain, reply_to }

with scenarios
with Peers = ChangingRegistrar {}

type Few = Int where 0 <= it <= 7

// Just before it serves a page for the time with this number, counting from 0, the registrar may
// drop one domain and may add one.
data Change { call: Few, drops_at: Few?, adds_at: Few? }
type Changes = List<Change> where it.size <= 4

// `held` has each list of domains that it has had, oldest first.
shared type ChangingRegistrar {
  held: List<List<Text>> = [["a.org", "b.org", "c.org", "d.org"]],
  changes: List<Change> = [],
  calls: Int = 0,
}

ChangingRegistrar is Peers {
  fn respond(edit self, request: PeerRequest) -> FakeResponse {
    if request.route[1] != "domains" { return reply_to(request, domains: [], plans: []) }

    var names = copy @held[@held.size - 1]
    for number, change in @changes {
      if change.call != @calls { continue }
      if change.drops_at is some(at) and at < names.size { _ = names.remove(at) }
      if change.adds_at is some(at) { names.insert(min(at, names.size), "new{number}.org") }
    }

    @calls += 1
    @held.push(names)
    reply_to(request, names.map(name => Domain { name, auto_renew: false, card: none }), plans: [])
  }
}

test "a domain isn't lost by moving to a page that has been read" {
  with_providers(() => {
    _ = run_command("")
    Peers.calls = 0
    Peers.changes = [Change { call: 1, drops_at: 0, adds_at: 3 }]
    expect run_command("").stdout.contains("renew domain c.org")
    set_peer("registrar", :down)
    expect run_command("").stdout.contains("renew domain c.org")
  })
}

test "the domains that are called current are all that the registrar held at one moment" (
  count: Few,
  changes: Changes,
) {
  with_providers(() => {
    first = List.filled_by(count, number => "old{number}.org")
    Peers.held = [first]
    Peers.changes = changes
    report = run_command("").stdout
    if report.contains("The registrar couldn't be read") {
      expect Peers.held.any(names => names != first)
      return
    }

    listed =
      report.lines().filter_map(line => { "{(try line.strip_prefix("  domain ")).cut(':').0}" })

    expect Peers.held.any(names => names.sorted() == listed.sorted())
  })
}
