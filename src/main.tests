// These tests run the real main against two fake providers. Each begins on 2027-03-01 at 09:00 UTC.
import server/scenarios {
  Behavior, CommandResult, FakeResponse, PeerRequest, PeerResponse, Peers, checkpoint, peer_address,
  run_command, set_peer, set_peer_behavior,
}

with scenarios

shared type Providers { card_year: Int = 2027 }

const domains = `{"total": 1, "domains": [{"name": "harbor.org", "expires_on": "2027-06-20",`
  + `"period_years": 1, "auto_renew": true, "card_id": "v", "charge_days_before": 15,`
  + `"grace_days": 5}]}`

const host_account =
  `{"payment_methods": [{"id": "m", "label": "Amex 0005", "expires": "2027-09"}]}`

const plans = `{"plans": [{"id": "7", "name": "Mail", "renews_on": "2027-03-03", "cycle_months": 1,`
  + `"auto_renew": true, "payment_method": "m", "charge_days_before": 0, "grace_days": 7,`
  + `"dns_zones": [], "websites": [], "mailboxes": [{"address": "ann@harbor.org"}]}]}`

fn registrar_account(card_year: Int) -> Text {
  `{"cards": [{"id": "v", "brand": "Visa", "last4": "4242", "exp_month": 5,`
    + "\"exp_year\": {card_year}\}]\}"
}

Providers is Peers {
  fn respond(edit self, request: PeerRequest) -> FakeResponse {
    // Each token goes only to its own provider, and nothing is ever changed.
    expect request.header("authorization") == "Bearer {request.peer}-placeholder"
    expect request.route[0] == "GET"

    match (request.peer[..], request.route[1][..]) {
      ("registrar", "account") => FakeResponse { body: registrar_account(@card_year) }
      ("registrar", "domains") => FakeResponse { body: domains }
      ("host", "billing") => FakeResponse { body: host_account }
      ("host", "plans") => FakeResponse { body: plans }
      else => FakeResponse { status: 404 }
    }
  }
}

with Peers = Providers {}

fn with_providers(scene: fn()) {
  variables: [Str] = [
    "REGISTRAR_URL={peer_address("registrar")}",
    "REGISTRAR_TOKEN=registrar-placeholder",
    "HOST_URL={peer_address("host")}",
    "HOST_TOKEN=host-placeholder",
  ]
  scenarios.run(main, autostart: false, settings: variables, scene)
}

const full_report = """
  What will lapse first, as of 2027-03-01
  The registrar lists 1 subscription.
  The host lists 1 subscription.

  WHAT STOPS IF NOTHING IS DONE
  2027-06-25 (in 116 days)
    domain harbor.org: Visa 4242 (expiry 2027-05) isn't valid for the charge on 2027-06-05
    mailbox ann@harbor.org: needs domain harbor.org
  2027-10-10 (in 223 days)
    plan Mail #7: Amex 0005 (expiry 2027-09) isn't valid for the charge on 2027-10-03

  WHAT TO DO
  1. Before 2027-06-05 (in 96 days): replace Visa 4242 (expiry 2027-05) at the registrar.
     This saves, from stopping on:
       2027-06-25  domain harbor.org
       2027-06-25  mailbox ann@harbor.org

  2. Before 2027-10-03 (in 216 days): replace Amex 0005 (expiry 2027-09) at the host.
     This saves, from stopping on:
       2027-10-10  plan Mail #7
       2027-10-10  mailbox ann@harbor.org (if you also do 1)

  """

test "a mailbox stops with a domain whose card expires" {
  with_providers(() => {
    expect run_command("") == CommandResult { stdout: full_report }
  })
}

test "a provider that can't be read is named, and the other is still listed" {
  with_providers(() => {
    set_peer("registrar", each(PeerResponse.down, :stall, :drop, :status(401), :status(503)))
    run = run_command("")
    expect run.exit_code == 1 and run.stderr == ""
    expect run.stdout.contains("The registrar couldn't be read: ")
    expect run.stdout.contains("Its services are MISSING from this list.")
    expect run.stdout.contains("mailbox ann@harbor.org: needs plan Mail #7")
    expect run.stdout.contains("mailbox ann@harbor.org: its domain isn't among the registrar's")
    expect not run.stdout.contains("placeholder")
  })
}

test "a provider that's busy is tried three times" {
  with_providers(() => {
    set_peer("host", :status(503))
    since = checkpoint()
    expect run_command("").exit_code == 1 and since.outgoing_calls("GET /billing").size == 3
  })
}

test "a missing setting is named" {
  scenarios.run(main, autostart: false, () => {
    run = run_command("")
    expect run.exit_code == 2 and run.stdout == "" and run.stderr.contains("REGISTRAR_URL")
  })
}
