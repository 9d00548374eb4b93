// Runs the real main against two fake providers, in a scene that begins on 2027-01-07 at 09:00 UTC.
// This file tests a plain run, a provider that can't be read, and the settings. The folder
// end_to_end has the fakes, and a file of tests for each other subject.
import server/scenarios {
  Behavior, CommandResult, PeerResponse, Peers, checkpoint, move_clock, peer_address, run_command,
  set_peer, set_peer_behavior,
}
import ./end_to_end/providers { harbor }
import ./end_to_end/runs { refusal }

with scenarios
with Peers = harbor()

pub fn with_providers(scene: fn()) { with_settings("LAPSE_DATA=saved", scene) }

pub fn with_settings(others: Str, scene: fn()) {
  variables: [Str] = [
    "REGISTRAR_URL={peer_address("registrar")}",
    "REGISTRAR_TOKEN=registrar-placeholder",
    "HOST_URL={peer_address("host")}",
    "HOST_TOKEN=host-placeholder",
  ]
  scenarios.run(main, autostart: false, settings: variables + others.words().list(), () => {
    move_clock(24h * -53)  // The simulated clock starts on 2027-03-01.
    scene()
  })
}

pub const harbor_report = """
  What will lapse first, as of 2027-01-07
  The registrar lists 1 subscription.
  The host lists 1 subscription.

  WHAT STOPS IF NOTHING IS DONE
  2027-06-25 (in 169 days)
    domain harbor.org: Visa 4242 (expiry 2027-05) isn't valid for the charge on 2027-06-05
    mailbox ann@harbor.org: needs domain harbor.org
    registrar's reminder mail to ann@harbor.org: needs mailbox ann@harbor.org, which needs domain harbor.org
    host's reminder mail to ann@harbor.org: needs mailbox ann@harbor.org, which needs domain harbor.org
  2027-10-16 (in 282 days)
    plan Mail #7: Amex 0005 (expiry 2027-09) isn't valid for the charge on 2027-10-09

  WHAT TO DO
  1. Before 2027-06-05 (in 149 days): replace Visa 4242 (expiry 2027-05) at the registrar.
     This saves, from stopping on:
       2027-06-25  domain harbor.org
       2027-06-25  mailbox ann@harbor.org
       2027-06-25  registrar's reminder mail to ann@harbor.org
       2027-06-25  host's reminder mail to ann@harbor.org

  2. Before 2027-06-20 (in 164 days): find a safer address for the registrar's reminder mail to ann@harbor.org.
     That address stops on 2027-06-25 if domain harbor.org lapses.
     So news of that lapse would be lost with it.
     An address outside these accounts saves the reminders for:
       domain harbor.org

  3. Before 2027-06-20 (in 164 days): find a safer address for the host's reminder mail to ann@harbor.org.
     That address stops on 2027-06-25 if domain harbor.org lapses.
     An address outside these accounts saves the reminders for:
       plan Mail #7

  4. Before 2027-10-09 (in 275 days): replace Amex 0005 (expiry 2027-09) at the host.
     This saves, from stopping on:
       2027-10-16  plan Mail #7
       2027-10-16  mailbox ann@harbor.org (if you also do 1)
       2027-10-16  registrar's reminder mail to ann@harbor.org (if you also do 1)
       2027-10-16  host's reminder mail to ann@harbor.org (if you also do 1)

  """

test "a mailbox stops with a domain whose card expires" {
  with_providers(() => {
    expect run_command("") == CommandResult { stdout: harbor_report }
  })
}

test "a provider that can't be read is named, and the other is still listed" {
  with_providers(() => {
    set_peer("registrar", each(PeerResponse.down, :stall, :drop, :status(401), :status(503)))
    run = run_command("")
    expect run.exit_code == 1 and run.stderr == ""
    expect run.stdout.contains("The registrar couldn't be read: ")
    expect run.stdout.contains("Its services are MISSING from this list.")
    expect run.stdout.contains("mailbox ann@harbor.org: needs plan Mail #7")
    expect run.stdout.contains(
      "mailbox ann@harbor.org: its domain isn't on this list, so check who renews it"
    )
    expect not run.stdout.contains("placeholder")
  })
}

test "with nothing saved, the report says nothing of what an unread provider has" {
  with_providers(() => {
    set_peer("host", :down)
    report = run_command("").stdout
    expect report.contains("Its services are MISSING from this list.")
    expect report.contains("ann@harbor.org isn't a mailbox on this list")
    expect report.contains("reminder mail to ann@harbor.org: needs domain harbor.org\n")
  })
}

test "a provider that's busy is tried three times" {
  with_providers(() => {
    set_peer("host", :status(503))
    since = checkpoint()
    expect run_command("").exit_code == 1 and since.outgoing_calls("GET /billing").size == 3
  })
}

test "a missing setting is named" {
  scenarios.run(main, autostart: false, () => {
    run = run_command("")
    expect run.exit_code == 2 and run.stdout == "" and run.stderr.contains("REGISTRAR_URL")
  })
}

test "with no folder for the entries, no provider is called" {
  with_settings("", () => {
    expect refusal(() => run_command("")) == "lapse: LAPSE_DATA: neither it nor HOME is set\n"
  })
}

// ## Messages that have to point to the real cause

// Runs the command with this setting in place of one provider's usual URL. Returns its message.
fn refusal_of_url(variable: Str, url: Str) -> Text {
  var variables: List<Text> = ["LAPSE_DATA=saved", "{variable}={url}"]
  for provider in ["REGISTRAR", "HOST"] {
    variables.push("{provider}_TOKEN=placeholder")
    if variable != "{provider}_URL" { variables.push("{provider}_URL=https://fine.example") }
  }

  var message = ""
  scenarios.run(main, autostart: false, settings: variables.map(it => it[..]), () => {
    message = refusal(() => run_command(""))
  })

  message
}

test "an http URL on another machine is said to need https" {
  variable = each("REGISTRAR_URL", "HOST_URL")
  expect refusal_of_url(variable, "http://provider.example")
    == "lapse: {variable}: it has to be https, unless it's on this machine\n"
}

test "a redirect isn't followed, and the provider's URL is to be checked" {
  (provider, variable) = each(("registrar", "REGISTRAR_URL"), ("host", "HOST_URL"))
  with_providers(() => {
    set_peer_behavior(provider, Behavior { response: :status(301), headers: [("location", "/v2")] })
    run = run_command("")
    expect run.exit_code == 1
    expect run.stdout.contains(
      "\nThe {provider} couldn't be read: it answered with a redirect (301), and redirects aren't "
        + "followed, so check {variable}\n  Its services are MISSING from this list.\n"
    )
  })
}

// Whether it has a word like `max_redirects`, which only someone who edits the program could use.
fn names_code(message: Str) -> Bool {
  message.words().any(word => word.has('_') and word != word.upper_ascii())
}

test "whatever is wrong with a URL, the message names its variable and no other" {
  variable = each("REGISTRAR_URL", "HOST_URL")
  url = each(
    "HTTP://Provider.example:8080/v1",
    "http://10.0.0.1",
    "http://localhost.example",
    "ws://provider.example",
    "ftp://provider.example",
    "provider.example",
    "https://ann@provider.example",
    "https://provider.example/v1/../v2",
  )
  message = refusal_of_url(variable, url)
  expect message.starts_with("lapse: {variable}") and not message.contains("TOKEN")
  expect not names_code(message)
}

test "whatever status a provider answers with, its line names no code" {
  status = each(List.filled_by(10, at => 300 + at) + [400, 401, 403, 404, 429, 500, 503])
  with_providers(() => {
    set_peer_behavior("host", Behavior {
      response: :status(status),
      headers: [("location", "/v2")],
    })

    line = run_command("").stdout.lines()[2]
    expect line.starts_with("The host couldn't be read: ") and not names_code(line)
    expect line.contains("HOST_URL") == (status is 301 | 302 | 303 | 307 | 308)
  })
}
