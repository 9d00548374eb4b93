import cli
import client
import io
import tasks
import web
import ./accounts { Snapshot }
import ./host
import ./registrar
import ./report
import ./services { Provider }
import ./sources { Source }

// Shows which domains, plans, websites and mailboxes will stop first, and what would save them.
//
// REGISTRAR_URL, REGISTRAR_TOKEN, HOST_URL and HOST_TOKEN say where the two accounts are.
data Options is cli.Cli {}

fn patient(api: web.Client) -> web.Client {
  web.Client { ..api, timeout: 10s, retry: web.Retry { max_attempts: 3, time_limit: 30s } }
}

fn clients() -> (web.Client, web.Client) {
  (
    patient(web.from_env(url: "REGISTRAR_URL", bearer: "REGISTRAR_TOKEN")),
    patient(web.from_env(url: "HOST_URL", bearer: "HOST_TOKEN")),
  )
}

fn fetch(provider: Provider, api: web.Client) -> Snapshot {
  read_at = Clock.now()
  subscriptions = match provider {
    :registrar => registrar.subscriptions(api)
    :host => host.subscriptions(api)
  }

  Snapshot { read_at, subscriptions }
}

fn consult(provider: Provider, api: web.Client) -> Source {
  snapshot = fetch(provider, api) catch e {
    return Source { provider, knowledge: :nothing(e.operator_message()) }
  }

  Source { provider, knowledge: :current(snapshot) }
}

fn main() -> u8 {
  _ = cli.read<Options>("lapse") catch e { return cli.report(e) }
  (registrar_api, host_api) = clients() catch e { return io.report(2, "lapse: {e}") }

  // The report says why a call failed, so the client needn't log it too.
  (from_registrar, from_host) = with Http = client.new_pool(quiet: true) {
    tasks.all(() => consult(:registrar, registrar_api), () => consult(:host, host_api))
  }

  found = [from_registrar, from_host]

  io.write_stdout(report.text(found, Clock.now())) catch e {
    return io.report(3, "lapse: the report wasn't printed: {e}")
  }

  if found.all(source => source.knowledge is :current(_)) { 0 } else { 1 }
}
