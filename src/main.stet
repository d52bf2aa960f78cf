// The roster clerk's command. It's the only part that touches files.
import cli
import io
import system
import time { Date }
import ./archive
import ./engine_changes
import ./ledger { Ledger }
import ./policy { Policy }
import ./records { Name, Records }
import ./refusals { Refusal, not_published }
import ./reopenings
import ./report
import ./roster { Roster }
import ./sheets
import ./sign_offs { Period, TermMonths }
import ./swaps { Swap }
import ./terms { NoticeDays, Price, usual_terms }

// Shares a heritage railway's footplate turns among its volunteers.
type Command =
  | plan(Options)            // print a draft roster, and change nothing
  | publish(Options, Start)  // award the roster's turns, spend the credit, and print it
  | cancel(Target)           // take back a published turn, and refund its crew
  | swap(Substitution)       // give one seat of a published turn to a stand-in
  | engine(Target)           // move a published turn to the engine that turns.csv now gives it
  | worked(WorkedDays)       // sign off published turns, and renew the qualifications they keep
  | reopen(Target)           // take back a sign-off, and any renewal that no other turn earned

data Options {
  folder: cli.File,                  // the folder that has the clerk's CSV sheets
  first: Date,                       // the roster's first day, as in 2027-06-01
  last: Date,                        // its last day
  price: Price = usual_terms.price,  // hours of shed work that a turn costs
  // a qualification needs a turn in its last DAYS days
  notice: NoticeDays = usual_terms.notice_days,
  reserves: Size = report.usual_reserves_shown,  // how many reserves to name for each seat
} where first <= last, "the first day is after the last"

data Start {
  is_new: Bool,  // this is the railway's first roster, so there's no published.json yet
}

data Target {
  folder: cli.File,  // the folder that has published.json
  date: Date,        // the turn's date
  turn: Text,        // its name
}

data Substitution {
  folder: cli.File,     // the folder that has the sheets and published.json
  date: Date,           // the turn's date
  turn: Text,           // its name
  outgoing: Text,       // the volunteer who gives up their seat
  stand_in: Name?,      // the one who takes it, which only a trainee can do without
  price: Price?,        // hours of shed work that the seat costs, if not as published
  notice: NoticeDays?,  // a qualification needs a turn in its last DAYS days, if not as published
}

data WorkedDays {
  folder: cli.File,  // the folder that has the sheets and published.json
  first: Date,       // the first day to sign off, as in 2027-06-01
  last: Date,        // the last
  // a turn renews a qualification in its last DAYS days, if not as published
  notice: NoticeDays?,
  term: TermMonths = sign_offs.usual_term_months,  // how many months a renewal adds
} where first <= last, "the first day is after the last"

Command is cli.Cli
Start is cli.Cli { is_new as "--new" }
Target is cli.Cli { folder as "FOLDER", date as "DATE", turn as "TURN" }

Options is cli.Cli {
  folder as "FOLDER"
  first as "FIRST"
  last as "LAST"
  price as "--price HOURS"
  notice as "--notice DAYS"
}

Substitution is cli.Cli {
  folder as "FOLDER"
  date as "DATE"
  turn as "TURN"
  outgoing as "OUT"
  stand_in as "IN"
  price as "--price HOURS"
  notice as "--notice DAYS"
}

WorkedDays is cli.Cli {
  folder as "FOLDER"
  first as "FIRST"
  last as "LAST"
  notice as "--notice DAYS"
  term as "--term MONTHS"
}

// Why a run was refused, worded for the clerk.
data Complaint { message: Text }

Complaint is Shown {
  fn text(self) -> Text { @message }
}

// Whether a command starts the ledger or carries one on. Each has its own words for a missing one.
type Opening = new_ledger | existing(if_missing: Text)

// What a command has to say, once it has done its work on the ledger.
data Outcome {
  output: Text,
  leaves_file_alone: Bool = false,  // Otherwise it's laid out afresh, even if no crew changed.
}

fn main() -> u8 {
  command = cli.read<Command>("footplate") catch e { return cli.report(e) }
  output = run(command) catch e {
    return io.report(1, "footplate: {system.unquoted_line("{e}")}")
  }

  io.write_stdout(output) catch e { return io.report(3, "footplate: output was lost: {e}") }
  0
}

fn run(command: Command) -> Text {
  // A draft spends nothing.
  claim if command is :plan(_) { change_ledger never called }
  claim never uses files except [files.read, change_ledger]

  // Only the clerk's --new starts a ledger.
  claim before change_ledger(_, opening, _) {
    (opening is :new_ledger) == (command is :publish(_, start) and start.is_new)
  }

  match command {
    :plan(options) => {
      earlier = archive.decode(read_if_present(ledger_path(options.folder)))
      printout("Draft roster", draft(options, earlier), options)
    }
    :publish(options, start) => publish(options, start)
    :cancel(target) => cancel(target)
    :swap(wanted) => amend(wanted.folder, (railway, edit ledger) => {
      swapped = swaps.swap(railway, edit ledger, wanted.to_swap())
      Outcome { output: report.render_swap(swapped) }
    })
    :engine(target) => amend(target.folder, (railway, edit ledger) => {
      change = engine_changes.change_engine(railway, edit ledger, target.date, target.turn)
      Outcome {
        output: report.render_engine_change(change),
        leaves_file_alone: not change.has_moved(),
      }
    })
    :worked(days) => amend(days.folder, (railway, edit ledger) => {
      signed = sign_offs.sign_off(railway, edit ledger, days.to_period(), days.term)
      Outcome { output: report.render_sign_offs(signed) }
    })
    :reopen(target) => amend(target.folder, (railway, edit ledger) => {
      reopened = reopenings.reopen(railway, edit ledger, target.date, target.turn)
      Outcome { output: report.render_reopening(reopened) }
    })
  }
}

fn publish(options: Options, start: Start) -> Text {
  if_missing = no_ledger(options.folder, "add --new if this is the railway's first roster")
  opening: Opening = if start.is_new { :new_ledger } else { :existing(if_missing) }
  change_ledger(options.folder, opening, (edit ledger) => {
    planned = draft(options, ledger)
    ledger = planned.ledger
    Outcome { output: printout("Roster", planned, options) }
  })
}

// This doesn't read the sheets, so it works whatever is wrong with them.
fn cancel(target: Target) -> Text {
  not_found = not_published(target.date, target.turn)
  change_ledger(target.folder, :existing("{not_found}"), (edit ledger) => {
    crew = ledger.cancel(target.date, target.turn) else fail not_found
    Outcome { output: report.render_cancellation(crew) }
  })
}

// Changes turns that are already published, in the light of the records.
fn amend<E>(
  folder: cli.File,
  change: readonly fn(Records, edit Ledger) -> Outcome fails E,
) -> Text {
  opening = Opening.existing(no_ledger(folder, "publish a roster first"))
  change_ledger(folder, opening, (edit ledger) => change(read_records(folder), edit ledger))
}

fn no_ledger(folder: cli.File, remedy: Str) -> Text {
  "{folder.text()} has no published.json. Restore it, or {remedy}."
}

fn WorkedDays.to_period(self) -> Period {
  Period { first: @first, last: @last, notice_days: @notice }
}

fn Substitution.to_swap(self) -> Swap {
  Swap {
    date: @date,
    turn_name: @turn,
    outgoing: @outgoing,
    stand_in: @stand_in,
    price: @price,
    notice_days: @notice,
  }
}

fn read_records(folder: cli.File) -> Records {
  path = folder.path()
  has_engine_list = io.exists("{path}/engines.csv")
  sheets.read(file => io.read_text("{path}/{file}"), has_engine_list)
}

fn draft(options: Options, earlier: Ledger) -> Roster {
  rules = Policy {
    first: options.first,
    last: options.last,
    price: options.price,
    notice_days: options.notice,
  }

  roster.plan(read_records(options.folder), earlier, rules) catch Refusal(refusal) {
    fail Complaint { message: refusal.with_advice(earlier.is_signed_off(refusal.turn)) }
  }
}

fn printout(title: Str, planned: Roster, options: Options) -> Text {
  "{title}, {options.first} to {options.last}\n\n{report.render(planned, options.reserves)}"
}

// Changes the ledger while other runs wait, and returns what `change` has to say once it's saved.
// Awards and their charges are in the one file, so a crash can't keep one without the other.
fn change_ledger<E>(
  folder: cli.File,
  opening: Opening,
  change: readonly fn(edit Ledger) -> Outcome fails E,
) -> Text {
  // What's saved carries on from a ledger that was found, so no spending is forgotten. The
  // exception is a new ledger, which is only saved if none was found.
  claim before archive.encode(_) {
    last archive.decode(saved) returned _ and (saved is none) == (opening is :new_ledger)
  }

  var output = ""
  io.update(ledger_path(folder), saved => {
    var ledger = archive.decode(saved)
    if saved is none and opening is :existing(message) { fail Complaint { message } }
    if saved is not none and opening is :new_ledger {
      fail Complaint { message: "{folder.text()} already has published.json, so leave out --new" }
    }

    outcome = change(edit ledger)
    output = outcome.output

    // This still syncs the file, in case an interrupted run made the change and didn't.
    if outcome.leaves_file_alone and saved is some(bytes) { return copy bytes }
    archive.encode(ledger)
  })

  output
}

fn ledger_path(folder: cli.File) -> Path { "{folder.path()}/published.json" }

fn read_if_present(path: Path) -> List<u8>? {
  io.read(path) catch io.Error { reason: :missing, .. } { return none }
}
