// These tests run the real main against two fake providers. Each begins on 2027-01-07 at 09:00 UTC.
import tasks
import server/scenarios {
  Behavior, CommandResult, FakeResponse, PeerRequest, PeerResponse, Peers, checkpoint, peer_address,
  main_host, move_clock, read_file, remove_file, run_command, set_disk_fault, set_peer,
  set_peer_behavior, start_command, wait, write_file,
}
import ./end_to_end/providers { Domain, harbor, harbor_mail, harbor_org, reply_to }
import ./end_to_end/runs { ann_unchecked, drop_b, refusal, run_with, saved_entries }
import ./sections { actions_in, letting_go, not_checked, section, stopping, to_do }

with scenarios

with Peers = harbor()

pub fn with_providers(scene: fn()) { with_settings("LAPSE_DATA=saved", scene) }

pub fn with_settings(others: Str, scene: fn()) {
  variables: [Str] = [
    "REGISTRAR_URL={peer_address("registrar")}",
    "REGISTRAR_TOKEN=registrar-placeholder",
    "HOST_URL={peer_address("host")}",
    "HOST_TOKEN=host-placeholder",
  ]
  scenarios.run(main, autostart: false, settings: variables + others.words().list(), () => {
    move_clock(24h * -53)  // The simulated clock starts on 2027-03-01.
    scene()
  })
}

pub const harbor_report = """
  What will lapse first, as of 2027-01-07
  The registrar lists 1 subscription.
  The host lists 1 subscription.

  WHAT STOPS IF NOTHING IS DONE
  2027-06-25 (in 169 days)
    domain harbor.org: Visa 4242 (expiry 2027-05) isn't valid for the charge on 2027-06-05
    mailbox ann@harbor.org: needs domain harbor.org
    registrar's reminder mail to ann@harbor.org: needs mailbox ann@harbor.org, which needs domain harbor.org
    host's reminder mail to ann@harbor.org: needs mailbox ann@harbor.org, which needs domain harbor.org
  2027-10-16 (in 282 days)
    plan Mail #7: Amex 0005 (expiry 2027-09) isn't valid for the charge on 2027-10-09

  WHAT TO DO
  1. Before 2027-06-05 (in 149 days): replace Visa 4242 (expiry 2027-05) at the registrar.
     This saves, from stopping on:
       2027-06-25  domain harbor.org
       2027-06-25  mailbox ann@harbor.org
       2027-06-25  registrar's reminder mail to ann@harbor.org
       2027-06-25  host's reminder mail to ann@harbor.org

  2. Before 2027-06-20 (in 164 days): find a safer address for the registrar's reminder mail to ann@harbor.org.
     That address stops on 2027-06-25 if domain harbor.org lapses.
     So news of that lapse would be lost with it.
     An address outside these accounts saves the reminders for:
       domain harbor.org

  3. Before 2027-06-20 (in 164 days): find a safer address for the host's reminder mail to ann@harbor.org.
     That address stops on 2027-06-25 if domain harbor.org lapses.
     An address outside these accounts saves the reminders for:
       plan Mail #7

  4. Before 2027-10-09 (in 275 days): replace Amex 0005 (expiry 2027-09) at the host.
     This saves, from stopping on:
       2027-10-16  plan Mail #7
       2027-10-16  mailbox ann@harbor.org (if you also do 1)
       2027-10-16  registrar's reminder mail to ann@harbor.org (if you also do 1)
       2027-10-16  host's reminder mail to ann@harbor.org (if you also do 1)

  """

test "a mailbox stops with a domain whose card expires" {
  with_providers(() => {
    expect run_command("") == CommandResult { stdout: harbor_report }
  })
}

test "a provider that can't be read is named, and the other is still listed" {
  with_providers(() => {
    set_peer("registrar", each(PeerResponse.down, :stall, :drop, :status(401), :status(503)))
    run = run_command("")
    expect run.exit_code == 1 and run.stderr == ""
    expect run.stdout.contains("The registrar couldn't be read: ")
    expect run.stdout.contains("Its services are MISSING from this list.")
    expect run.stdout.contains("mailbox ann@harbor.org: needs plan Mail #7")
    expect run.stdout.contains(
      "mailbox ann@harbor.org: its domain isn't on this list, so check who renews it"
    )
    expect not run.stdout.contains("placeholder")
  })
}

test "with nothing saved, the report says nothing of what an unread provider has" {
  with_providers(() => {
    set_peer("host", :down)
    report = run_command("").stdout
    expect report.contains("Its services are MISSING from this list.")
    expect report.contains("ann@harbor.org isn't a mailbox on this list")
    expect report.contains("reminder mail to ann@harbor.org: needs domain harbor.org\n")
  })
}

test "a provider that's busy is tried three times" {
  with_providers(() => {
    set_peer("host", :status(503))
    since = checkpoint()
    expect run_command("").exit_code == 1 and since.outgoing_calls("GET /billing").size == 3
  })
}

test "a missing setting is named" {
  scenarios.run(main, autostart: false, () => {
    run = run_command("")
    expect run.exit_code == 2 and run.stdout == "" and run.stderr.contains("REGISTRAR_URL")
  })
}

// ## Lists with entries missing or malformed

// Serves these entries, each of which is JSON. The registrar has two to a page.
shared type Lists {
  domains: List<Text> = [domain_entry("a.org")],
  plans: List<Text> = [plan_entry("Web")],
  registrar_address: Text = "ann@mail.example",
  host_address: Text = "ann@mail.example",
  card_month: Int = 6,
  other_cards: List<Text> = [],
  host_card: Text = "",
}

fn domain_entry(name: Str) -> Text {
  "\{\"name\": \"{name}\", "
    + `"expires_on": "2027-07-26", "period_years": 1, "auto_renew": true, "card_id": "v",`
    + `"charge_days_before": 14, "grace_days": 10}`
}

fn plan_entry(name: Str) -> Text {
  "\{\"name\": \"{name}\", "
    + `"id": "1", "renews_on": "2027-01-12", "cycle_months": 1, "auto_renew": false,`
    + `"charge_days_before": 0, "grace_days": 7,`
    + `"dns_zones": [], "websites": ["a.org"], "mailboxes": []}`
}

Lists is Peers {
  fn respond(edit self, request: PeerRequest) -> FakeResponse {
    body: Text = match request.route[1][..] {
      "account" => "\{\"contact_email\": \"{@registrar_address}\", \"cards\": ["
        + `{"id": "v", "brand": "Visa", "last4": "4242", "exp_year": 2027, "exp_month": `
        + "{@card_month}\}{@other_cards.map(card => ", {card}").join("")}]\}"
      "billing" => "\{\"billing_email\": \"{@host_address}\", \"payment_methods\": [{@host_card}]\}"
      "domains" => {
        page = request.query["page"].to_int() else panic("a page has a number")
        entries = @domains[min(2 * page - 2, @domains.size)..].first_items(2)
        "\{\"total\": {@domains.size}, \"domains\": [{entries.join(", ")}]\}"
      }
      else => "\{\"plans\": [{@plans.join(", ")}]\}"
    }

    FakeResponse { body }
  }
}

// ## What's coming up
// a.org's card lasts through June, and b.org's has expired.

fn two_cards(b_expires_on: Str = "2027-02-01") -> Lists {
  b_org = domain_entry("b.org").replace("2027-07-26", b_expires_on)
  Lists {
    domains: [domain_entry("a.org").replace(`"v"`, `"2"`), b_org.replace(`"v"`, `"1"`)],
    plans: [],
    other_cards: [
      `{"id": "1", "brand": "Visa", "last4": "1111", "exp_year": 2026, "exp_month": 12}`,
      `{"id": "2", "brand": "Visa", "last4": "2222", "exp_year": 2027, "exp_month": 6}`,
    ],
  }
}

const b_in_february: List<Text> = [
  "2027-02-11 (in 35 days)",
  "  domain b.org: Visa 1111 (expiry 2026-12) isn't valid for the charge on 2027-01-18",
]

const turn_off_b = "1. Before 2027-01-18 (in 11 days): turn off automatic renewal of domain b.org."

test "if all that stops is let go, the first section speaks of what's kept"
    with Peers = two_cards() {
  with_providers(() => {
    run = run_with(["drop domain a.org", drop_b])
    expect run.exit_code == 0
    expect section(run.stdout, stopping) == ["Nothing that you're keeping is due to stop."]
    expect actions_in(run.stdout) == [
      turn_off_b,
      "2. Before 2027-07-12 (in 186 days): turn off automatic renewal of domain a.org.",
    ]
    expect section(run.stdout, letting_go)
      == b_in_february + [
        "2027-08-05 (in 210 days)",
        "  domain a.org: Visa 2222 (expiry 2027-06) isn't valid for the charge on 2027-07-12",
      ]
  })
}

fn second_line(run: CommandResult) -> Text { "{run.stdout.lines()[1]}" }

const replace_b_card: List<Text> = [
  "1. Before 2027-01-18 (in 11 days): replace Visa 1111 (expiry 2026-12) at the registrar.",
  "   This saves, from stopping on:",
  "     2027-02-11  domain b.org",
]

test "a stop on the last day is shown, and what's later is counted" with Peers = two_cards() {
  (is_disk_full, exit_code) = each((false, 4), (true, 1))
  with_providers(() => {
    if is_disk_full { set_disk_fault(:full) }
    run = run_command("--within 35")
    expect second_line(run) == "Showing up to 2027-02-11, which leaves out 1 stop and 1 action."
    expect section(run.stdout, stopping) == b_in_february
      and section(run.stdout, to_do) == replace_b_card
    expect run.exit_code == exit_code
  })
}

test "with nothing coming up, only what couldn't be checked is left" with Peers = two_cards() {
  with_providers(() => {
    report = [
      "What will lapse first, as of 2027-01-07",
      "Showing up to 2027-01-17, which leaves out 2 stops and 2 actions.",
      "The registrar lists 2 subscriptions.",
      "The host lists 0 subscriptions.\n",
      stopping,
      "Nothing that's listed is due to stop by 2027-01-17.\n",
      not_checked,
      "{ann_unchecked}\n",
    ]
    expect run_command("--within 10") == CommandResult { stdout: report.join("\n") }
  })
}

test "an action on the last day is shown, with the later stop that it prevents"
    with Peers = two_cards() {
  with_providers(() => {
    run = run_command("--within 11")
    expect second_line(run) == "Showing up to 2027-01-18, which leaves out 2 stops and 1 action."
    expect section(run.stdout, stopping) == ["Nothing that's listed is due to stop by 2027-01-18."]
    expect section(run.stdout, to_do) == replace_b_card and run.exit_code == 4
  })
}

test "if nothing is later, only the second line is new" with Peers = two_cards() {
  showing = "Showing up to 2037-01-04, which leaves out 0 stops and 0 actions."
  with_providers(() => {
    (run, whole) = (run_command("--within 3650"), run_command(""))
    expect second_line(run) == showing and run.stdout.replace("{showing}\n", "") == whole.stdout
    expect run.exit_code == 4 and whole.exit_code == 0
  })
}

test "what's overdue or has stopped is always shown" with Peers = two_cards("2026-12-20") {
  with_providers(() => {
    run = run_command("--within 0")
    expect run.exit_code == 4
    expect second_line(run) == "Showing up to 2027-01-07, which leaves out 1 stop and 2 actions."
    expect section(run.stdout, stopping) == [
      "2026-12-30 (8 days ago)",
      "  domain b.org: the charge to Visa 1111 (expiry 2026-12) on 2026-12-06 hasn't renewed it",
    ]
    expect actions_in(run.stdout) == [
      "1. NOW, since it was needed before 2026-12-06 (32 days ago): renew domain b.org by hand.",
    ]
  })
}

test "a later stop is left out even if it's let go" with Peers = two_cards() {
  with_providers(() => {
    run = run_with([drop_b], "--within 11")
    expect run.exit_code == 4
    expect second_line(run) == "Showing up to 2027-01-18, which leaves out 2 stops and 1 action."
    expect section(run.stdout, stopping)
      == ["Nothing that you're keeping is due to stop by 2027-01-18."]
    expect section(run.stdout, to_do) == [turn_off_b, "   It will then stop on 2027-02-11."]
    expect not run.stdout.contains(letting_go)
    expect section(run_with([drop_b], "--within 35").stdout, letting_go) == b_in_february
  })
}

test "a stop that needs no action leaves the exit code at 0" with Peers = two_cards() {
  with_providers(() => {
    Peers.domains[1] = Peers.domains[1].replace("true", "false")
    run = run_with([drop_b], "--within 35")
    expect run.exit_code == 0 and section(run.stdout, letting_go)[0] == b_in_february[0]
  })
}

test "last known entries that are coming up are shown, with their age" with Peers = two_cards() {
  with_providers(() => {
    _ = run_command("--within 0")
    set_peer("registrar", :down)
    run = run_command("--within 35")
    expect run.exit_code == 1 and run_command("--within 0").exit_code == 1
    expect second_line(run) == "Showing up to 2027-02-11, which leaves out 1 stop and 1 action."
    expect run.stdout.contains("Its entries are the last known, from 2027-01-07 [0 minutes old].")
    expect section(run.stdout, stopping)
      == b_in_february.map(line => line.replace("b.org", "b.org [0 minutes old]"))
  })
}

test "a bad number of days is refused before any provider is called" with Peers = two_cards() {
  value = each("-1", "3651", "1.5", "soon", "", "1e3", "0x10", "18446744073709551616")
  with_providers(() => {
    expect refusal(() => run_command("--within {value}")).contains("--within")
  })
}

test "the last day changes no saved entry" with Peers = two_cards() {
  with_providers(() => {
    _ = run_command("--within {each(0, 35, 3650)}")
    first = saved_entries()
    _ = run_command("")
    expect saved_entries() == first
  })
}

test "the help explains the last day" {
  with_providers(() => {
    help = run_command("--help").stdout
    for words in ["--within DAYS", "0 to 3650", "the last day", "it's 4"] {
      expect help.contains(words)
    }
  })
}

// ## Slips and surprises that could cost a domain or a warning
// Both domains are on a card that lasts until June 2030.

const visa_2222 = `{"id": "2", "brand": "Visa", "last4": "2222", "exp_year": 2030, "exp_month": 6}`

fn on_visa_2222(name: Str, expires_on: Str) -> Text {
  domain_entry(name).replace("2027-07-26", expires_on).replace(`"v"`, `"2"`)
}

fn lasting_card(b_expires_on: Str = "2027-02-16") -> Lists {
  Lists {
    domains: [on_visa_2222("a.org", "2027-07-26"), on_visa_2222("b.org", b_expires_on)],
    plans: [],
    other_cards: [visa_2222],
  }
}

test "a renewal whose charge has failed is due now, with or without a last day"
    with Peers = lasting_card("2027-01-20") {
  renew_b: List<Text> = [
    "1. NOW, since it was needed before 2027-01-06 (1 day ago): renew domain b.org by hand.",
    "   This saves, from stopping on:",
    "     2027-01-30  domain b.org",
  ]
  with_providers(() => {
    run = run_command("--within 7")
    expect section(run.stdout, to_do) == renew_b and run.exit_code == 4
    expect second_line(run) == "Showing up to 2027-01-14, which leaves out 2 stops and 1 action."
    expect section(run_command("").stdout, to_do)[..3] == renew_b
  })
}

test "a renewal that was never to be charged is due on its own date"
    with Peers = lasting_card("2027-01-20") {
  (automatic, by_hand) = each(("true", "false"), (`"2"`, "null"))
  with_providers(() => {
    Peers.domains[1] = Peers.domains[1].replace(automatic, by_hand)
    expect actions_in(run_command("").stdout)[0]
      == "1. Before 2027-01-20 (in 13 days): renew domain b.org by hand."
    expect run_command("--within 7").exit_code == 0
  })
}

test "an action to turn off a renewal says when the service will then stop"
    with Peers = lasting_card() {
  (expires_on, when, then, if_left_on) = each(
    ("2027-02-16", "Before 2027-02-02 (in 26 days)", "2027-02-26", "2031-02-26"),
    (
      "2027-01-20",
      "NOW, since it was needed before 2027-01-06 (1 day ago)",
      "2027-01-30",
      "2027-01-30",
    ),
  )
  with_providers(() => {
    Peers.domains[1] = on_visa_2222("b.org", expires_on)
    run = run_with([drop_b])
    expect section(run.stdout, to_do)[..3] == [
      "1. {when}: turn off automatic renewal of domain b.org.",
      "   It will then stop on {then}.",
      "",
    ]
    expect section(run.stdout, letting_go)[0].starts_with(if_left_on)
  })
}

// ## Messages that have to point to the real cause

// Runs the command with this setting in place of one provider's usual URL. Returns its message.
fn refusal_of_url(variable: Str, url: Str) -> Text {
  var variables: List<Text> = ["LAPSE_DATA=saved", "{variable}={url}"]
  for provider in ["REGISTRAR", "HOST"] {
    variables.push("{provider}_TOKEN=placeholder")
    if variable != "{provider}_URL" { variables.push("{provider}_URL=https://fine.example") }
  }

  var message = ""
  scenarios.run(main, autostart: false, settings: variables.map(it => it[..]), () => {
    message = refusal(() => run_command(""))
  })

  message
}

test "an http URL on another machine is said to need https" {
  variable = each("REGISTRAR_URL", "HOST_URL")
  expect refusal_of_url(variable, "http://provider.example")
    == "lapse: {variable}: it has to be https, unless it's on this machine\n"
}

test "a redirect isn't followed, and the provider's URL is to be checked" {
  (provider, variable) = each(("registrar", "REGISTRAR_URL"), ("host", "HOST_URL"))
  with_providers(() => {
    set_peer_behavior(provider, Behavior { response: :status(301), headers: [("location", "/v2")] })
    run = run_command("")
    expect run.exit_code == 1
    expect run.stdout.contains(
      "\nThe {provider} couldn't be read: it answered with a redirect (301), and redirects aren't "
        + "followed, so check {variable}\n  Its services are MISSING from this list.\n"
    )
  })
}

// Whether it has a word like `max_redirects`, which only someone who edits the program could use.
fn names_code(message: Str) -> Bool {
  message.words().any(word => word.has('_') and word != word.upper_ascii())
}

test "whatever is wrong with a URL, the message names its variable and no other" {
  variable = each("REGISTRAR_URL", "HOST_URL")
  url = each(
    "HTTP://Provider.example:8080/v1",
    "http://10.0.0.1",
    "http://localhost.example",
    "ws://provider.example",
    "ftp://provider.example",
    "provider.example",
    "https://ann@provider.example",
    "https://provider.example/v1/../v2",
  )
  message = refusal_of_url(variable, url)
  expect message.starts_with("lapse: {variable}") and not message.contains("TOKEN")
  expect not names_code(message)
}

test "whatever status a provider answers with, its line names no code" {
  status = each(List.filled_by(10, at => 300 + at) + [400, 401, 403, 404, 429, 500, 503])
  with_providers(() => {
    set_peer_behavior("host", Behavior {
      response: :status(status),
      headers: [("location", "/v2")],
    })

    line = run_command("").stdout.lines()[2]
    expect line.starts_with("The host couldn't be read: ") and not names_code(line)
    expect line.contains("HOST_URL") == (status is 301 | 302 | 303 | 307 | 308)
  })
}
