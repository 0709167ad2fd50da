// Turns each line that the player types into the game's reply.
import ./command { Command, Mistake }
import ./flight
import ./game { Game }
import ./manual
import ./week_view

pub data Reply { text: Text, is_last: Bool = false }

pub fn respond(edit game: Game, line: Str) -> Reply {
  obey(edit game, command.parse(line)) catch e {
    text = match e {
      Mistake(mistake) => "{mistake.message}"
      flight.Refusal(refusal) => flight_refusal(refusal)
    }

    Reply { text }
  }
}

fn obey(edit game: Game, order: Command) -> Reply {
  // An order that can't be obeyed costs nothing.
  claim if fails { identical(game, old game) }

  text = match order {
    :look(course) => week_view.from(game, course.from(game.flight.position))
    :fly(course) => {
      game.fly(course.from(game.flight.position))
      week_view.from(game, game.flight.position)
    }
    :next => end_week(edit game)
    :help => "{manual.orders}"
    :quit => "The kingdom drifts away over the hills."
  }

  Reply { text, is_last: order is :quit or game.ending is not none }
}

fn end_week(edit game: Game) -> Text {
  game.end_week()
  if game.ending is none { week_view.opening(game) } else { "The season is over." }
}

fn flight_refusal(refusal: flight.Refusal) -> Text {
  match refusal {
    :short_of_power(needed, held) => "That takes {needed} power, and you have {held}."
  }
}
