// A clerk makes random changes to drawn railways, and a plain model says what each should do. The
// model keeps its own renewals and its own running balances, and calls none of the code's rules.
import random
import time { Date }
import ./archive
import ./crews { Award, Crew, Reason, Trainee }
import ./engine_changes
import ./ledger { Ledger }
import ./policy { Policy }
import ./railways { credit_left, draw_railway, everyone, holds, lessons_had, week, worker }
import ./records { Grade, Hours, Offer, Qualification, Records, TrainingNeed, Turn }
import ./reopenings
import ./roster { plan }
import ./samples { day }
import ./sign_offs
import ./swaps { Swap }
import ./terms { Price }

data Link { turn: Turn, name: Text, grade: Grade, from: Date, to: Date }

data Options { price: Price, notice: Int }

fn draw_options(edit rng: random.Rng) -> Options {
  Options { price: if rng.below(2) == 0 { 4 } else { 8 }, notice: [3, 99][rng.below(2)] }
}

data Model {
  sheets: Records,
  crews: List<Crew> = [],
  published_with: Map<(Date, Text), Options> = Map(),
  worked: Map<Turn, Int> = Map(),  // With the notice that each was signed off with.
  links: List<Link> = [],
}

fn Link.leads_from(self, held: Qualification) -> Bool {
  (@name, @turn.engine, @grade, @from) == (held.name, held.engine, held.grade, held.until)
}

fn Model.current(self) -> Records {
  var current = copy @sheets
  for link in @links.sorted_by(link => link.from) {
    for edit held in current.qualifications {
      if link.leads_from(held) { held.until = link.to }
    }
  }

  current
}

fn allows(current: Records, crew: Crew) -> Bool {
  current.turns.has(crew.turn)
    and everyone(crew)
      .all(award => current.offers.has(Offer { name: award.name, date: crew.turn.date }))
    and Grade.all.all(grade => {
      holds(current, worker(crew, grade).name, grade, crew.turn, crew.trainee?.grade == grade)
    })
}

fn counts(crew: Crew, held: Qualification, notice: Int) -> Bool {
  (worker(crew, held.grade).name, crew.turn.engine) == (held.name, held.engine)
    and held.from <= crew.turn.date
    and 0 <= time.days_between(crew.turn.date, held.until) < notice
}

fn Model.is_kept(self, held: Qualification, first: Date, notice: Int) -> Bool {
  @crews.any(crew => {
    counts(crew, held, notice)
      and not @worked.has(crew.turn)
      and (crew.turn.date < first or allows(@current(), crew))
  })
}

// These four return none for a change that should be refused.

fn Model.swapped(self, before: Crew, wanted: Swap, options: Options) -> Crew? {
  turn = before.turn
  seat = try everyone(before).find_where(award => award.name == wanted.outgoing)
  if @worked.has(turn) { return none }
  if seat == 2 and wanted.stand_in is none { return Crew { ..before, trainee: none } }

  name = try wanted.stand_in
  current = @current()
  busy = @crews.filter(other => other.turn.date == turn.date).flat_map(other => everyone(other))
  if busy.any(award => award.name == name) { return none }
  if not current.offers.has(Offer { name, date: turn.date }) { return none }

  var crew = copy before, award = Award { name, reason: if seat == 2 { :training } else { :spare } }
  if credit_left(current, @crews, name) >= options.price { award.reason = :credit(options.price) }
  if seat == 2 {
    grade = (try before.trainee).grade
    crew.trainee = Trainee { award, grade }
    need = try current.training.first_where(need => lessons_had([crew], need) == 1)
    has_teacher = holds(current, worker(crew, grade).name, grade, turn, true)
    return if has_teacher and lessons_had(@crews, need) < need.turns { crew } else { none }
  }

  grade = Grade.all[seat]
  if not holds(current, name, grade, turn) { return none }
  if crew.trainee?.grade == grade and not holds(current, name, grade, turn, true) {
    crew.trainee = none
  }

  alone = Crew { turn, driver: award, fireman: award }
  for held in current.qualifications {
    if held.grade == grade
        and counts(alone, held, options.notice)
        and not @is_kept(held, turn.date, options.notice) {
      award.reason = :qualification
    }
  }

  if grade == :driver { Crew { ..crew, driver: award } } else { Crew { ..crew, fireman: award } }
}

fn Model.moved(self, before: Crew) -> Crew? {
  current = @current()
  turn = try current.turns.first_where(turn => is_same_duty(turn, before.turn))
  if turn == before.turn { return before }
  if @worked.has(before.turn) { return none }

  crew = Crew { ..before, turn }
  if Grade.all.any(grade => not holds(current, worker(crew, grade).name, grade, turn)) {
    return none
  }

  grade = crew.trainee?.grade else return crew
  for need in current.training.filter(need => lessons_had([crew], need) == 1) {
    has_teacher = holds(current, worker(crew, grade).name, grade, turn, true)
    if has_teacher and lessons_had(@crews, need) < need.turns { return crew }
  }

  Crew { ..crew, trainee: none }
}

fn is_same_duty(a: Turn, b: Turn) -> Bool { (a.date, a.name) == (b.date, b.name) }

fn Model.signed_off(self, first: Date, last: Date, given_notice: Int?) -> Model? {
  var next = copy self
  for date in first.through(last) {
    for crew in @crews.filter(crew => crew.turn.date == date and not @worked.has(crew.turn)) {
      current = next.current()
      if not allows(current, crew) { return none }
      notice = given_notice else @published_with[(date, crew.turn.name)].notice
      next.worked[crew.turn] = notice
      for held in current.qualifications.filter(held => counts(crew, held, notice)) {
        to = held.until.plus_months(1) else panic("that's in the calendar")
        next.links.push(Link {
          turn: crew.turn,
          name: held.name,
          grade: held.grade,
          from: held.until,
          to,
        })
      }
    }
  }

  next
}

fn Model.reopened(self, turn: Turn) -> Model? {
  var next = copy self
  _ = try next.worked.swap_remove(turn)
  next.links.retain(link => link.turn != turn)
  for link in @links.filter(link => link.turn == turn) {
    if next.also_earned(link).min_by(other => other.date) is some(heir) {
      next.links.push(Link { ..link, turn: heir })
      continue
    }

    given = Qualification {
      name: link.name,
      engine: turn.engine,
      grade: link.grade,
      from: link.from,
      until: link.to,
    }

    for later in next.links.filter(later => later.leads_from(given)) {
      if not @sheets.qualifications.any(held => later.leads_from(held)) { return none }
    }
  }

  if next.qualified_seats() < @qualified_seats() { none } else { next }
}

fn Model.also_earned(self, link: Link) -> List<Turn> {
  own = @crews.filter(crew => worker(crew, link.grade).name == link.name).map(crew => crew.turn)
  own.filter(turn => {
    turn.engine == link.turn.engine
      and not @links.any(other => other.turn == turn and other.name == link.name)
      and @worked.get(turn) is some(notice)
      and 0 <= time.days_between(turn.date, link.from) < notice
  })
}

fn Model.qualified_seats(self) -> Int {
  current = @current()
  @crews.sum(
    crew => Grade.all.count(grade => holds(current, worker(crew, grade).name, grade, crew.turn))
  )
}

// `paid` goes up by each new seat's charge, and down by each refund that the clerk is shown.
data Season { model: Model, ledger: Ledger = Ledger.new(), paid: Map<Text, Hours> = Map() }

fn Season.charge(edit self, award: Award) {
  if award.reason is :credit(price) { @paid.get_or_insert(award.name, 0) += price }
}

fn Season.publish(edit self, options: Options, last: Int = 4) {
  policy = Policy { ..week(), last: day(last), price: options.price, notice_days: options.notice }
  current = @model.current()
  is_allowed = @model.crews.all(crew => crew.turn.date < day(1) or allows(current, crew))
  planned = plan(@model.sheets, @ledger, policy) catch _ {
    expect not is_allowed
    return
  }

  expect is_allowed
  for crew in planned.ledger.crews[@ledger.crews.size..] {
    expect allows(current, crew)
    @model.crews.push(crew)
    @model.published_with[(crew.turn.date, crew.turn.name)] = options
    for award in everyone(crew) { @charge(award) }
  }

  @ledger = planned.ledger
  due = current.qualifications.filter(
    held => held.from <= day(last) and held.until < day(last + options.notice)
  )
  expect Set.of(planned.at_risk.map(risk => risk.held))
    == Set.of(due.filter(held => not @model.is_kept(held, day(1), options.notice)))
  expect Set.of(planned.renewed.map(row => row.held))
    == Set.of(current.qualifications.filter(held => not @model.sheets.qualifications.has(held)))
}

fn Season.swap(edit self, at: Size, wanted: Swap, options: Options) {
  expected = @model.swapped(@model.crews[at], wanted, options)
  swapped = swaps.swap(@model.sheets, edit @ledger, wanted) catch _ {
    expect expected is none
    return
  }

  expect expected == swapped.crew
  @model.crews[at] = swapped.crew
  for refund in swapped.refunds { @paid.get_or_insert(refund.name, 0) -= refund.hours }
  for award in everyone(swapped.crew).filter(award => award.name == wanted.stand_in) {
    @charge(award)
  }
}

fn Season.change_engine(edit self, at: Size) {
  turn = @model.crews[at].turn
  expected = @model.moved(@model.crews[at])
  change = engine_changes.change_engine(@model.sheets, edit @ledger, turn.date, turn.name) catch _ {
    expect expected is none
    return
  }

  crew = Crew { ..change.crew, sign_off: none }  // The model keeps its sign-offs apart.
  expect expected == crew and change.old_engine == turn.engine
  @model.crews[at] = crew
  for refund in change.refunds { @paid.get_or_insert(refund.name, 0) -= refund.hours }
}

fn other_engine(engine: Str) -> Text {
  if engine == "Jinty" { "Manor" } else { "Jinty" }
}

// On a railway as it's drawn, so few people know both engines that no trainee ever comes along.
fn Records.cross_train(edit self, edit rng: random.Rng) {
  for held in copy @qualifications {
    engine = other_engine(held.engine)
    if rng.below(4) == 0 { continue }
    @qualifications.retain(
      row => (row.name, row.engine, row.grade) != (held.name, engine, held.grade)
    )
    @qualifications.push(Qualification { ..held, engine })
  }

  for need in copy @training {
    engine = other_engine(need.engine)
    @training.retain(row => (row.name, row.engine, row.grade) != (need.name, engine, need.grade))
    @training.push(TrainingNeed { ..need, engine, turns: rng.below(3) })
  }
}

// The shed sends the other engine, or takes it back. The clerk may not move the turn at once.
fn Season.take_engine_step(edit self, edit rng: random.Rng) {
  at = rng.below(@model.crews.size)
  if rng.below(4) > 0 {
    for edit turn in @model.sheets.turns {
      if is_same_duty(turn, @model.crews[at].turn) { turn.engine = other_engine(turn.engine) }
    }
  }

  if rng.below(4) > 0 { @change_engine(at) }
}

fn Season.expect_change<E>(edit self, expected: Model?, change: fn(Records, edit Ledger) fails E) {
  change(@model.sheets, edit @ledger) catch _ {
    expect expected is none
    return
  }

  @model = expected else panic("that should have been refused")
}

fn Season.take_step(edit self, edit rng: random.Rng) {
  at = rng.below(@model.crews.size)
  turn = @model.crews[at].turn
  aboard = everyone(@model.crews[at])
  name = aboard[rng.below(aboard.size)].name
  typed = draw_options(edit rng)
  (gives_price, gives_notice) = (rng.below(2) == 0, rng.below(2) == 0)
  match rng.below(16) {
    0 => @model.sheets.offers.retain(offer => offer != Offer { name, date: turn.date })
    1 => {
      // The clerk types in the current date, or some other.
      row = rng.below(@model.sheets.qualifications.size)
      until = [@model.current().qualifications[row].until, day(2 + rng.below(5))][rng.below(2)]
      @model.sheets.qualifications[row].until = until
    }
    2 | 3 => @publish(typed)
    4 | 5 => {
      var period = sign_offs.Period { first: turn.date, last: [turn.date, day(4)][rng.below(2)] }
      if gives_notice { period.notice_days = typed.notice }
      expected =
        @model.signed_off(period.first, period.last, if gives_notice { typed.notice } else { none })
      @expect_change(expected, (sheets, edit ledger) => {
        _ = sign_offs.sign_off(sheets, edit ledger, period, 1)
      })
    }
    6..=8 => @expect_change(@model.reopened(turn), (sheets, edit ledger) => {
      _ = reopenings.reopen(sheets, edit ledger, turn.date, turn.name)
    })
    else => {
      volunteers = @model.sheets.volunteers
      stand_in = volunteers.get(rng.below(volunteers.size + 1))
      var wanted = Swap { date: turn.date, turn_name: turn.name, outgoing: name, stand_in }
      var options = copy @model.published_with[(turn.date, turn.name)]
      if gives_price {
        wanted.price = typed.price
        options.price = typed.price
      }

      if gives_notice {
        wanted.notice_days = typed.notice
        options.notice = typed.notice
      }

      @swap(at, wanted, options)
    }
  }
}

test "changes to published turns agree with a plain model, while the sheets change" {
  set_time_limit(120s)
  has_engine_steps = each(false, true)
  for seed in 0..1500 {
    var season = Season { model: Model { sheets: draw_railway(seed) } }, rng = random.new(u64(seed))
    if has_engine_steps { season.model.sheets.cross_train(edit rng) }
    if rng.below(2) == 0 { season.publish(draw_options(edit rng), last: 2) }
    season.publish(draw_options(edit rng))
    if season.ledger.crews.is_empty() { continue }

    for _ in 0..40 {
      if has_engine_steps and rng.below(3) == 0 {
        season.take_engine_step(edit rng)
      } else {
        season.take_step(edit rng)
      }

      model = season.model
      expect season.ledger.crews.map(crew => Crew { ..crew, sign_off: none }) == model.crews
      for crew in season.ledger.crews {
        expect crew.sign_off?.notice_days == model.worked.get(crew.turn)
        for grade in Grade.all {
          link = model.links.first_where(link => link.turn == crew.turn and link.grade == grade)
          expect (crew.extension(grade)?.from, crew.extension(grade)?.to) == (link?.from, link?.to)
        }
      }

      for name in model.sheets.volunteers {
        expect season.ledger.spent(name) == (season.paid.get(name) else 0)
      }
    }

    expect archive.decode(archive.encode(season.ledger)[..]).crews == season.ledger.crews
  }
}
