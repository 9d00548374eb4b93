import cli
import client
import io
import tasks
import web
import ./memory { Memory }
import ./report
import ./sources { consult }

// Shows which domains, plans, websites and mailboxes will stop first, and what would save them.
//
// REGISTRAR_URL, REGISTRAR_TOKEN, HOST_URL and HOST_TOKEN say where the two accounts are.
// LAPSE_DATA is the folder for their last known entries, by default ~/.local/state/lapse.
data Options is cli.Cli {}

// The saved entries are only read and written by `consult`, whose claims say when.
claim never uses files except [Memory.wait_for_turn, Memory.save, Memory.load]
claim never uses Memory.save except [consult]

fn patient(api: web.Client) -> web.Client {
  web.Client { ..api, timeout: 10s, retry: web.Retry { max_attempts: 3, time_limit: 30s } }
}

fn clients() -> (web.Client, web.Client) {
  (
    patient(web.from_env(url: "REGISTRAR_URL", bearer: "REGISTRAR_TOKEN")),
    patient(web.from_env(url: "HOST_URL", bearer: "HOST_TOKEN")),
  )
}

fn main() -> u8 {
  // Unless it can't start, it prints a whole report, made from what's known of both providers.
  claim result == 2 or cli.read<Options> failed _ or report.text called
  claim before report.text(found, _) {
    found is [first, second]
      and consult(:registrar) returned first
      and consult(:host) returned second
  }

  claim after report.text(_, _) returned text { result == 3 or io.write_stdout(text) returned _ }

  // The exit code is only 0 if both were read and saved.
  claim every consult(_, _, _) returned source {
    result != 0 or source.knowledge is :current(_, none)
  }

  _ = cli.read<Options>("lapse") catch e { return cli.report(e) }
  (registrar_api, host_api) = clients() catch e { return io.report(2, "lapse: {e}") }
  memory = Memory.from_settings() catch e { return io.report(2, "lapse: {e}") }

  // The report says why a call failed, so the client needn't log it too.
  (from_registrar, from_host) = with Http = client.new_pool(quiet: true) {
    tasks.all(
      () => consult(:registrar, registrar_api, memory),
      () => consult(:host, host_api, memory),
    )
  }

  found = [from_registrar, from_host]

  io.write_stdout(report.text(found, Clock.now())) catch e {
    return io.report(3, "lapse: the report wasn't printed: {e}")
  }

  if found.all(source => source.knowledge is :current(_, none)) { 0 } else { 1 }
}
