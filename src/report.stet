// Lays a roster out as text for the notice board.
import time { Date }
import unicode
import zone
import ./amendments { Refund, refunds_for_all }
import ./crews { Award, Crew, Reason }
import ./engine_changes { EngineChange }
import ./lapses { Obstacle }
import ./records { Grade, Qualification, Turn }
import ./reopenings { Reopened }
import ./roster { Roster }
import ./swaps { Swapped }

pub const usual_reserves_shown = 3

type Row = List<Text>

const extension_headings: Row = ["Name", "Engine", "Grade", "Old date", "New date"]

pub fn render(planned: Roster, reserves_shown: Size = usual_reserves_shown) -> Text {
  to_work = planned.crews.filter(crew => not crew.is_signed_off()).map(crew => crew.turn)
  turns = (to_work + planned.uncrewed).sorted_by(turn => turn.date)
  sections = [
    section("CREWS", ["Date", "Turn", "Engine", "Seat", "Name", "Why"], crew_rows(planned)),
    section(
      "TURNS WITHOUT A CREW",
      ["Date", "Turn", "Engine"],
      planned.uncrewed.map(turn => turn_cells(turn)),
    ),
    section(
      "RESERVES",
      ["Date", "Turn", "Engine", "Seat", "Ask"],
      turns.flat_map(turn => reserve_rows(planned, turn, reserves_shown)),
    ),
    section("STILL AT RISK", ["Name", "Engine", "Grade", "Valid until", "Why"], risk_rows(planned)),
    section(
      "TO RENEW ONCE THE TURN IS WORKED",
      ["Name", "Engine", "Grade", "Valid until", "Turn"],
      renewal_rows(planned),
    ),
    renewed_section(planned),
    section("TRAINING", ["Name", "Engine", "Grade", "Turns awarded"], training_rows(planned)),
    section("SHED CREDIT IN HOURS", ["Name", "Spent here", "Left"], credit_rows(planned), [
      :left,
      :right,
      :right,
    ]),
  ]

  sections.filter(text => not text.is_empty()).join("\n")
}

pub fn render_cancellation(crew: Crew) -> Text {
  headline("CANCELED", crew.turn) + refund_table(refunds_for_all(crew))
}

pub fn render_swap(swapped: Swapped) -> Text {
  new_crew = section("NEW CREW", ["Seat", "Name", "Why"], seat_rows(swapped.crew))
  "{headline("SWAPPED", swapped.crew.turn)}{refund_table(swapped.refunds)}\n{new_crew}"
}

pub fn render_engine_change(change: EngineChange) -> Text {
  turn = change.crew.turn
  if not change.has_moved() {
    return "{turn.name} on {turn.date} is already on {turn.engine}, so nothing was changed.\n"
  }

  moved = section(
    "ENGINE CHANGED",
    ["Date", "Turn", "Old engine", "New engine"],
    [[day_text(turn.date), turn.name, change.old_engine, turn.engine]],
  )

  refunds = change.refunds
  taken_off = if refunds.is_empty() { "" } else { "TAKEN OFF\n{refund_table(refunds)}\n" }
  "{moved}\n{taken_off}{section("CREW", ["Seat", "Name", "Why"], seat_rows(change.crew))}"
}

pub fn render_sign_offs(signed: [Crew]) -> Text {
  turns =
    section("SIGNED OFF", ["Date", "Turn", "Engine"], signed.map(crew => turn_cells(crew.turn)))
  renewals = signed.flat_map(crew => Grade.all.filter_map(grade => extension_row(crew, grade)))
  "{turns}\n{section("RENEWALS", extension_headings, renewals)}"
}

pub fn render_reopening(reopened: Reopened) -> Text {
  var passed = List<Row>(), taken_back = List<Row>()
  for grade in Grade.all {
    row = extension_row(reopened.crew, grade) else continue
    match reopened.passed_to(grade) {
      some(heir) => passed.push(row + [turn_text(heir)])
      none => taken_back.push(row)
    }
  }

  var parts: List<Text> = [headline("REOPENED", reopened.crew.turn)]
  if not passed.is_empty() {
    headings = extension_headings + ["Passed to"]
    parts.push(section("RENEWALS PASSED TO ANOTHER TURN", headings, passed))
  }

  if passed.is_empty() or not taken_back.is_empty() {
    parts.push(section("RENEWALS TAKEN BACK", extension_headings, taken_back))
  }

  parts.join("\n")
}

fn extension_row(crew: Crew, grade: Grade) -> Row? {
  given = try crew.extension(grade)
  [crew.working_as(grade).name, crew.turn.engine, grade.name, "{given.from}", "{given.to}"]
}

fn headline(title: Str, turn: Turn) -> Text {
  unicode.format_table([["{title}"] + turn_cells(turn)], [])
}

fn refund_table(refunds: [Refund]) -> Text {
  rows: List<Row> = refunds.map(refund => [refund.name, "{refund.hours}"])
  unicode.format_table([["Name", "Hours refunded"]] + rows, [:left, :right])
}

fn section(title: Str, headings: Row, rows: [Row], alignments: [unicode.Align] = []) -> Text {
  if rows.is_empty() { return "{title}\nNone.\n" }
  "{title}\n{unicode.format_table([headings] + rows, alignments)}"
}

fn crew_rows(planned: Roster) -> List<Row> {
  var rows = List<Row>()
  for crew in planned.crews {
    note = if crew.is_signed_off() { " (worked)" } else { "" }
    for at, seat in seat_rows(crew) {
      start = if at == 0 { turn_cells(crew.turn, note) } else { same_turn() }
      rows.push(start + seat)
    }
  }

  rows
}

fn seat_rows(crew: Crew) -> List<Row> {
  var rows: List<Row> = [seat_cells("driver", crew.driver), seat_cells("fireman", crew.fireman)]
  if crew.trainee is some(trainee) {
    rows.push(seat_cells("trainee {trainee.grade.name}", trainee.award))
  }

  rows
}

fn seat_cells(seat: Str, award: Award) -> Row { [seat, award.name, reason_text(award.reason)] }

fn reason_text(reason: Reason) -> Text {
  match reason {
    :qualification => "to stay qualified"
    :credit(price) => "{price.text().without_trailing_zeros()} h of shed credit"
    :training => "training"
    :spare => "spare seat"
  }
}

fn reserve_rows(planned: Roster, turn: Turn, shown: Size) -> List<Row> {
  trainee = planned.crews.first_where(crew => crew.turn == turn)?.trainee
  Grade.all.map(grade => {
    reserves = planned.reserves(turn, grade)
    var names = reserves.first_items(shown).map(reserve => {
      must_teach = trainee?.grade == grade
      if must_teach and not reserve.is_instructor {
        "{reserve.name} (without the trainee)"
      } else {
        "{reserve.name}"
      }
    })

    if reserves.size > shown { names.push("{reserves.size - shown} more") }
    start = if grade == :driver { turn_cells(turn) } else { same_turn() }
    start + ["{grade.name}", if names.is_empty() { "nobody" } else { names.join(", ") }]
  })
}

fn risk_rows(planned: Roster) -> List<Row> {
  planned.at_risk.map(risk => qualification_cells(risk.held) + ["{obstacle_text(risk.obstacle)}"])
}

table obstacle_text(obstacle: Obstacle) -> Str {
  :lapsed      => "already lapsed"
  :no_turn     => "no turn on this roster would count"
  :unavailable => "not available for a turn that would count"
  :no_seat     => "available, but no seat was found"
}

fn renewal_rows(planned: Roster) -> List<Row> {
  planned.renewals.map(renewal => qualification_cells(renewal.held) + [turn_text(renewal.turn)])
}

// Unlike the other sections, this one is left out if it has no rows.
fn renewed_section(planned: Roster) -> Text {
  if planned.renewed.is_empty() { return "" }
  rows: List<Row> = planned.renewed.map(row => {
    [row.held.name, row.held.engine, row.held.grade.name, "{row.sheet_until}", "{row.held.until}"]
  })

  section("RENEWED", ["Name", "Engine", "Grade", "Sheet's date", "Valid until"], rows)
}

fn training_rows(planned: Roster) -> List<Row> {
  var rows = List<Row>()
  for course in planned.volunteers.flat_map(volunteer => volunteer.courses) {
    need = course.need
    rows.push([need.name, need.engine, need.grade.name, "{course.rostered} of {need.turns}"])
  }

  rows
}

fn credit_rows(planned: Roster) -> List<Row> {
  var rows = List<Row>()
  for volunteer in planned.volunteers {
    spent = planned.crews.sum(crew => crew.charge_to(volunteer.name))
    if spent != 0 or volunteer.credit != 0 {
      rows.push([volunteer.name, "{spent}", "{volunteer.credit}"])
    }
  }

  rows
}

fn turn_cells(turn: Turn, note: Str = "") -> Row {
  [day_text(turn.date), "{turn.name}{note}", turn.engine]
}

fn same_turn() -> Row { ["", "", ""] }

fn qualification_cells(held: Qualification) -> Row {
  [held.name, held.engine, held.grade.name, "{held.until}"]
}

fn turn_text(turn: Turn) -> Text { "{turn.name}, {day_text(turn.date)}" }

fn day_text(date: Date) -> Text { zone.format("%a %F", date.start_of_day()) }
