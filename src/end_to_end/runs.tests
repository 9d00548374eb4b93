// Ways to run the command, and to look at what it left, that several files of tests need.
import server/scenarios { CommandResult, checkpoint, read_file, run_command, write_file }

// Runs the command with a file of decisions that has these lines.
pub fn run_with(lines: [Str], options: Str = "") -> CommandResult {
  write_file("decisions.txt", lines.join("\n"))
  run_command("--decisions decisions.txt {options}")
}

pub const drop_b = "drop domain B.org."

// The line for the registrar's reminders, while they go to the fake's usual address.
pub const ann_unchecked = "  registrar's reminder mail to ann@mail.example: "
  + "ann@mail.example isn't a mailbox on this list, so check that someone reads it"

// Runs the command, which has to refuse to start. Returns its message.
pub fn refusal(run: fn() -> CommandResult) -> Text {
  since = checkpoint()
  refused = run()
  expect refused.exit_code == 2 and refused.stdout == ""
  expect ["GET /account", "GET /billing"].all(call => since.outgoing_calls(call).is_empty())
  refused.stderr
}

// Each provider's file, without the time at which it was read.
pub fn saved_entries() -> List<Text> {
  ["registrar", "host"].map(provider => {
    saved = read_file("saved/{provider}.json") else panic("nothing was saved")
    "{saved.cut_text(`"subscriptions"`).1 else panic("they follow the time")}"
  })
}
