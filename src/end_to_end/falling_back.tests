// What's used for the host, for each thing that can be wrong with its answer and with its file.
import server/scenarios { Peers, main_host, run_command, set_peer, write_file }
import ../main { with_settings }
import ./providers { Plan, Providers, a_org }

with scenarios
with Peers = Providers { domains: [a_org] }

type Used = last_known | answer | good_entries | nothing

// `is_faulty` is whether the report complains of the file, unless it believes the answer.
table File         | if_down: Used | if_empty: Used | if_malformed: Used | is_faulty: Bool {
  entries          | :last_known   | :last_known    | :last_known        | false
  no_entries       | :last_known   | :answer        | :good_entries      | false
  missing          | :nothing      | :answer        | :good_entries      | false
  damaged          | :nothing      | :answer        | :good_entries      | true
  under_plain_file | :nothing      | :answer        | :good_entries      | true
  denied           | :nothing      | :nothing       | :good_entries      | true
}

const path = "state/saved/host.json"

fn prepare(file: File) {
  match file {
    :entries | :denied => {
      Peers.plans = [Plan { name: "Old" }]
      _ = run_command("")
      if file is :denied { main_host().edit_disk(disk => disk.denied = [path]) }
    }
    :no_entries => _ = run_command("")
    :missing => {}
    :damaged => write_file(path, "[")
    :under_plain_file => write_file("state", "")
  }
}

fn used_in(report: Str) -> Used {
  if report.contains("Its entries are the last known") { return :last_known }
  if report.contains("The host lists 0 subscriptions.") { return :answer }
  if report.contains("The host lists 2 subscriptions, and 1 couldn't") { return :good_entries }
  expect report.contains("MISSING")
  :nothing
}

type Trouble = down | empty | malformed

test "what's used in place of a whole answer depends on what the provider's file holds" {
  (file, trouble) = (each(File.all), each(Trouble.all))
  with_settings("LAPSE_DATA=state/saved", () => {
    prepare(file)
    expected = match trouble {
      :down => {
        set_peer("host", :down)
        file.if_down
      }
      :empty => {
        Peers.plans = []
        file.if_empty
      }
      :malformed => {
        Peers.plans = [Plan { name: "Good" }, Plan { name: "Bad", flaw: :no_date }]
        file.if_malformed
      }
    }

    report = run_command("").stdout
    expect used_in(report) == expected
    expect report.contains("Nor could its saved entries: ")
      == (file.is_faulty and expected != :answer)
  })
}
