import cli
import client
import io
import settings
import tasks
import web
import ./days
import ./decisions { BadLines, Decisions }
import ./forecast { Forecast }
import ./memory { Memory }
import ./report
import ./services { Provider }
import ./sources { consult }

// Shows which domains, plans, websites and mailboxes will stop first, and what would save them.
//
// REGISTRAR_URL, REGISTRAR_TOKEN, HOST_URL and HOST_TOKEN say where the two accounts are.
// LAPSE_DATA is the folder for their last known entries, by default ~/.local/state/lapse.
//
// The file of decisions says what the providers don't know. Its lines have three forms:
//
//     elsewhere mailbox it@a.org checked 2027-01-05
//     website a.org needs domain b.org
//     drop plan Old gala #3
//
// "elsewhere" adds a mailbox or website that a third company hosts. Check it again within 365 days.
// "needs" ties a website, mailbox or DNS zone to a domain, plan, website, mailbox or DNS zone.
// "drop" lets any of those five go, unless something that you keep needs it.
// Name services as the report does, without an age. Blank lines, and those that begin with #, are
// skipped. The command never changes the file.
//
// With --within, the last day is DAYS after today. Later stops, and actions that are due later, are
// left out and counted. What's overdue stays, and an action that's shown lists all that it saves.
// If an action is shown, and the exit code would otherwise be 0, it's 4.
data Options {
  decisions: cli.File?,           // read your decisions from FILE
  days_ahead: report.DaysAhead?,  // show only what's due within DAYS of today
}

Options is cli.Cli {
  decisions as "--decisions FILE", days_ahead as "--within DAYS"
}

// The saved entries are only read and written by `consult`, whose claims say when.
claim never uses files except [Memory.wait_for_turn, Memory.save, Memory.load, read_decisions]
claim never uses Memory.save except [consult]

fn patient(api: web.Client) -> web.Client {
  web.Client { ..api, timeout: 10s, retry: web.Retry { max_attempts: 3, time_limit: 30s } }
}

fn client_from(url: Literal, bearer: Literal) -> web.Client {
  // `from_env` refuses these URLs too, but doesn't name their variable, and may blame the token.
  if settings.url(url) is some(address) {
    _ = web.site(address) catch e { fail settings.invalid(url, e.reason) }
    _ = web.origin_for_secrets(address) catch _ {
      fail settings.invalid(url, "it has to be https, unless it's on this machine")
    }
  }

  patient(web.from_env(url, bearer))
}

fn clients() -> (web.Client, web.Client) {
  (client_from("REGISTRAR_URL", "REGISTRAR_TOKEN"), client_from("HOST_URL", "HOST_TOKEN"))
}

// A file of decisions that a provider's answer would be saved over.
type HoldsEntries { provider: Provider }

fn read_decisions(file: cli.File?, memory: Memory) -> Decisions {
  claim never uses files except [files.read]

  path = file?.path() else return Decisions {}
  contents = io.read(path)
  for provider in Provider.all {
    // A folder that can't be looked into can't be saved in either, and the report says so.
    is_same = io.is_same_file(path, memory.file(provider)) catch _ { false }
    if is_same { fail HoldsEntries { provider } }
  }

  decisions.parse(contents, days.of(Clock.now()))
}

fn report_bad_lines(bad: BadLines) -> u8 {
  for line in bad.lines {
    Log.line("lapse: line {line.number} of your decisions {line.problem.message}")
  }

  2
}

fn main() -> u8 {
  // Unless it can't start, it prints a whole report, made from what's known of both providers.
  claim result == 2 or cli.read<Options> failed _ or report.printout called
  claim before report.printout(forecast, _) { Forecast.of returned forecast }
  claim before Forecast.of(found, _, decided) {
    found is [first, second]
      and read_decisions returned decided
      and consult(:registrar) returned first
      and consult(:host) returned second
  }

  claim after report.printout(_, _) returned printout {
    result == 3 or io.write_stdout(printout.text) returned _
  }

  // The exit code is only 0 or 4 if both were read and saved.
  claim every consult(_, _, _) returned source {
    result is not 0 | 4 or source.knowledge is :current(_, none)
  }

  // Of those two, it's 4 just if a last day was given and an action is shown.
  claim every report.printout(_, days_ahead) returned printout {
    result is not 0 | 4 or (result == 4) == (days_ahead is not none and printout.shows_action)
  }

  claim before report.printout(_, days_ahead) {
    any cli.read<Options>(_) returned given { given.days_ahead == days_ahead }
  }

  // No provider is called until the decisions have been read and accepted.
  claim before consult(_, _, _) { read_decisions returned _ }

  options = cli.read<Options>("lapse") catch e { return cli.report(e) }
  (registrar_api, host_api) = clients() catch e { return io.report(2, "lapse: {e}") }
  memory = Memory.from_settings() catch e { return io.report(2, "lapse: {e}") }
  decided = read_decisions(options.decisions, memory) catch e {
    return match e {
      BadLines(bad) => report_bad_lines(bad)
      io.Error(failure) => io.report(2, "lapse: your decisions can't be read: {failure}")
      HoldsEntries(clash) =>
        io.report(2, "lapse: your decisions are in the {clash.provider.name}'s file of entries")
    }
  }

  // The report says why a call failed, so the client needn't log it too.
  (from_registrar, from_host) = with Http = client.new_pool(quiet: true) {
    tasks.all(
      () => consult(:registrar, registrar_api, memory),
      () => consult(:host, host_api, memory),
    )
  }

  found = [from_registrar, from_host]

  forecast = Forecast.of(found, Clock.now(), decided)
  printout = report.printout(forecast, options.days_ahead)
  io.write_stdout(printout.text) catch e {
    return io.report(3, "lapse: the report wasn't printed: {e}")
  }

  if not found.all(source => source.knowledge is :current(_, none)) { return 1 }
  if options.days_ahead is not none and printout.shows_action { 4 } else { 0 }
}
