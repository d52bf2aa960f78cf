// The roster clerk's command. It's the only part that touches files.
import cli
import io
import system
import time { Date }
import ./archive
import ./engine_changes
import ./ledger { Ledger }
import ./policy { Policy }
import ./records { Name, Records }
import ./refusals { Refusal, not_published }
import ./report
import ./roster { Roster }
import ./sheets
import ./sign_offs { TermMonths }
import ./swaps { Swap }
import ./terms { NoticeDays, Price, usual_terms }

// Shares a heritage railway's footplate turns among its volunteers.
type Command =
  | plan(Options)            // print a draft roster, and change nothing
  | publish(Options, Start)  // award the roster's turns, spend the credit, and print it
  | cancel(Target)           // take back a published turn, and refund its crew
  | swap(Substitution)       // give one seat of a published turn to a stand-in
  | engine(Target)           // move a published turn to the engine that turns.csv now gives it
  | worked(Period)           // sign off published turns, and renew the qualifications they keep
  | reopen(Target)           // take back a sign-off, and any renewal that no other turn earned

data Options {
  folder: cli.File,                  // the folder that has the clerk's CSV sheets
  first: Date,                       // the roster's first day, as in 2027-06-01
  last: Date,                        // its last day
  price: Price = usual_terms.price,  // hours of shed work that a turn costs
  // a qualification needs a turn in its last DAYS days
  notice: NoticeDays = usual_terms.notice_days,
  reserves: Size = report.usual_reserves_shown,  // how many reserves to name for each seat
} where first <= last, "the first day is after the last"

data Start {
  is_new: Bool,  // this is the railway's first roster, so there's no published.json yet
}

data Target {
  folder: cli.File,  // the folder that has published.json
  date: Date,        // the turn's date
  turn: Text,        // its name
}

data Substitution {
  folder: cli.File,     // the folder that has the sheets and published.json
  date: Date,           // the turn's date
  turn: Text,           // its name
  outgoing: Text,       // the volunteer who gives up their seat
  stand_in: Name?,      // the one who takes it, which only a trainee can do without
  price: Price?,        // hours of shed work that the seat costs, if not as published
  notice: NoticeDays?,  // a qualification needs a turn in its last DAYS days, if not as published
}

data Period {
  folder: cli.File,  // the folder that has the sheets and published.json
  first: Date,       // the first day to sign off, as in 2027-06-01
  last: Date,        // the last
  // a turn renews a qualification in its last DAYS days, if not as published
  notice: NoticeDays?,
  term: TermMonths = sign_offs.usual_term_months,  // how many months a renewal adds
} where first <= last, "the first day is after the last"

Command is cli.Cli
Start is cli.Cli { is_new as "--new" }
Target is cli.Cli { folder as "FOLDER", date as "DATE", turn as "TURN" }

Options is cli.Cli {
  folder as "FOLDER"
  first as "FIRST"
  last as "LAST"
  price as "--price HOURS"
  notice as "--notice DAYS"
}

Substitution is cli.Cli {
  folder as "FOLDER"
  date as "DATE"
  turn as "TURN"
  outgoing as "OUT"
  stand_in as "IN"
  price as "--price HOURS"
  notice as "--notice DAYS"
}

Period is cli.Cli {
  folder as "FOLDER"
  first as "FIRST"
  last as "LAST"
  notice as "--notice DAYS"
  term as "--term MONTHS"
}

data Advice { message: Text }

Advice is Shown {
  fn text(self) -> Text { @message }
}

data NoLedger { folder: Text }

NoLedger is Shown {
  fn text(self) -> Text {
    "{@folder} has no published.json. "
      + "Restore it, or add --new if this is the railway's first roster."
  }
}

fn main() -> u8 {
  command = cli.read<Command>("footplate") catch e { return cli.report(e) }
  output = run(command) catch e {
    return io.report(1, "footplate: {system.unquoted_line("{e}")}")
  }

  io.write_stdout(output) catch e { return io.report(3, "footplate: output was lost: {e}") }
  0
}

fn run(command: Command) -> Text {
  // A draft spends nothing.
  claim if command is :plan(_) { change_ledger never called }
  claim never uses files except [files.read, change_ledger]

  // Only the clerk's --new starts a ledger.
  claim before change_ledger(_, is_new, _, _) {
    is_new == (command is :publish(_, start) and start.is_new)
  }

  match command {
    :plan(options) => {
      earlier = archive.decode(read_if_present(ledger_path(options.folder)))
      printout("Draft roster", draft(options, earlier), options)
    }
    :publish(options, start) => change_ledger(options.folder, start.is_new, (edit ledger) => {
      planned = draft(options, ledger)
      ledger = planned.ledger
      printout("Roster", planned, options)
    })
    :cancel(target) => change_ledger(target.folder, is_new: false, (edit ledger) => {
      crew =
        ledger.cancel(target.date, target.turn) else fail not_published(target.date, target.turn)
      report.render_cancellation(crew)
    }) catch NoLedger(_) {
      fail not_published(target.date, target.turn)
    }
    :swap(wanted) => amend(wanted.folder, (railway, edit ledger) => {
      report.render_swap(swaps.swap(railway, edit ledger, wanted.to_swap()))
    })
    :engine(target) => amend(target.folder, keeps_bytes: true, change: (railway, edit ledger) => {
      change = engine_changes.change_engine(railway, edit ledger, target.date, target.turn)
      report.render_engine_change(change)
    })
    :worked(period) => amend(period.folder, (railway, edit ledger) => {
      days = sign_offs.Period { first: period.first, last: period.last, notice_days: period.notice }
      report.render_sign_offs(sign_offs.sign_off(railway, edit ledger, days, period.term))
    })
    :reopen(target) => amend(target.folder, (railway, edit ledger) => {
      report.render_reopening(sign_offs.reopen(railway, edit ledger, target.date, target.turn))
    })
  }
}

fn Substitution.to_swap(self) -> Swap {
  Swap {
    date: @date,
    turn_name: @turn,
    outgoing: @outgoing,
    stand_in: @stand_in,
    price: @price,
    notice_days: @notice,
  }
}

fn read_records(folder: cli.File) -> Records {
  path = folder.path()
  has_engine_list = io.exists("{path}/engines.csv")
  sheets.read(file => io.read_text("{path}/{file}"), has_engine_list)
}

fn draft(options: Options, earlier: Ledger) -> Roster {
  rules = Policy {
    first: options.first,
    last: options.last,
    price: options.price,
    notice_days: options.notice,
  }

  roster.plan(read_records(options.folder), earlier, rules) catch Refusal(refusal) {
    fail Advice { message: refusal.with_advice(earlier.is_signed_off(refusal.turn)) }
  }
}

fn printout(title: Str, planned: Roster, options: Options) -> Text {
  "{title}, {options.first} to {options.last}\n\n{report.render(planned, options.reserves)}"
}

// Changes turns that are already published, in the light of the records.
fn amend<E>(
  folder: cli.File,
  change: readonly fn(Records, edit Ledger) -> Text fails E,
  keeps_bytes: Bool = false,
) -> Text {
  change_ledger(folder, is_new: false, keeps_bytes: keeps_bytes, change: (edit ledger) => {
    change(read_records(folder), edit ledger)
  }) catch NoLedger(_) {
    fail Advice {
      message: "{folder.text()} has no published.json. Restore it, or publish a roster first.",
    }
  }
}

// Changes the ledger while other runs wait, and returns what `change` has to say once it's saved.
// Awards and their charges are in the one file, so a crash can't keep one without the other.
fn change_ledger<E>(
  folder: cli.File,
  is_new: Bool,
  change: readonly fn(edit Ledger) -> Text fails E,
  keeps_bytes: Bool = false,  // If no crew changes, even a file that was laid out by hand stays.
) -> Text {
  // What's saved carries on from a ledger that was found, so no spending is forgotten. The
  // exception is a new ledger, which is only saved if none was found.
  claim before archive.encode(_) {
    last archive.decode(saved) returned _ and (saved is none) == is_new
  }

  var output = ""
  io.update(ledger_path(folder), saved => {
    var ledger = archive.decode(saved)
    if saved is none and not is_new { fail NoLedger { folder: folder.text() } }
    if saved is not none and is_new {
      fail Advice { message: "{folder.text()} already has published.json, so leave out --new" }
    }

    before = copy ledger.crews
    output = change(edit ledger)

    // This still syncs the file, in case an interrupted run made the change and didn't.
    if keeps_bytes and ledger.crews == before and saved is some(bytes) { return copy bytes }
    archive.encode(ledger)
  })

  output
}

fn ledger_path(folder: cli.File) -> Path { "{folder.path()}/published.json" }

fn read_if_present(path: Path) -> List<u8>? {
  io.read(path) catch io.Error { reason: :missing, .. } { return none }
}
