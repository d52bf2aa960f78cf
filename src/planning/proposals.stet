// Reads the crews off a finished board.
import ../crews { Award, Crew, Trainee, pays_only }
import ../records { Grade }
import ../terms { Price, Terms }
import ./board { Board }
import ./days { Day, Role }

pub fn crews_on(board: Board, terms: Terms) -> List<Crew> {
  require board.is_fully_crewed()
  claim every crew in result { crew.terms == terms }
  claim every price: Price {
    if board.asks_only(price) {
      every crew in result { pays_only(crew, price) }
    }
  }

  var crews = List<Crew>()
  for day in board.days {
    for at, duty in day.duties {
      driver = award_for(board, day, at, :crew(:driver)) else panic("every duty has a driver")
      fireman = award_for(board, day, at, :crew(:fireman)) else panic("every duty has a fireman")
      trainee = trainee_for(board, day, at)
      crews.push(Crew { turn: duty.turn, driver, fireman, trainee, terms })
    }
  }

  crews
}

fn trainee_for(board: Board, day: Day, duty: Size) -> Trainee? {
  for grade in Grade.all {
    if award_for(board, day, duty, :trainee(grade)) is some(award) {
      return Trainee { award, grade }
    }
  }

  none
}

fn award_for(board: Board, day: Day, duty: Size, role: Role) -> Award? {
  request = board.requests[(try day.booked(duty, role)).request]
  Award { name: board.people[request.person].name, reason: request.reason }
}
