// Turns each line that the player types into the game's reply.
import ./bargain { Obstacle, Silence }
import ./basket_view
import ./command { Command, Mistake }
import ./flight
import ./game { Game }
import ./granary
import ./harvest_view
import ./manual
import ./market_view
import ./week_view
import ./wording { bushels, crowns }

const winter = "The fields are bare. Type next for spring."

pub data Reply { text: Text, is_last: Bool = false }

pub fn respond(edit game: Game, line: Str) -> Reply {
  obey(edit game, command.parse(line)) catch e {
    text = match e {
      Mistake(mistake) => "{mistake.message}"
      Silence(silence) => "That village {silence.message}."
      Obstacle(obstacle) => "That village {obstacle.message}."
      flight.Refusal(refusal) => flight_refusal(refusal)
      granary.Refusal(refusal) => purchase_refusal(refusal)
    }

    Reply { text }
  }
}

fn obey(edit game: Game, order: Command) -> Reply {
  // An order that can't be obeyed costs nothing.
  claim if fails { identical(game, old game) }

  // Looking is free, and nothing can be done in winter but to wait for spring.
  claim if order is :look(_) | :market | :survey | :help | :rules | :quit {
    identical(game, old game)
  }

  claim if old game.season is :winter(_) and order is not :next { identical(game, old game) }

  // A flight goes where it was told to.
  claim if succeeds and old game.season is :summer and order is :fly(course) {
    game.flight.position == course.from(old game.flight.position)
  }

  // Only `fly` moves the kingdom, and only `unmoor` and `next` unmoor it.
  claim if order is not :fly(_) or (old game.flight).is_moored() {
    game.flight.position == old game.flight.position
  }

  claim if order is not :unmoor | :next and (old game.flight).is_moored() {
    game.flight.is_moored()
  }

  // A bargain is made once, with the village and at the price that the player named.
  spec is_summer = old game.season is :summer
  claim before Game.pay(_, village, offer) { order == :pay(village, offer) }
  claim before Game.sell(_, village, demand) { order == :sell(village, demand) }
  claim Game.pay.calls.size == if is_summer and order is :pay(_, _) { 1 } else { 0 }
  claim Game.sell.calls.size == if is_summer and order is :sell(_, _) { 1 } else { 0 }

  // So is a purchase, for the count that the player named.
  claim before Game.buy(_, village, count) { order == :buy(village, count) }
  claim Game.buy.calls.size == if is_summer and order is :buy(_, _) { 1 } else { 0 }

  // The basket is hauled up once, and only when the player says so.
  claim Game.unmoor.calls.size == if is_summer and order is :unmoor { 1 } else { 0 }

  // Only `next` lets time pass, and then just one week or one winter.
  claim Game.end_week.calls.size == if is_summer and order is :next { 1 } else { 0 }
  claim Game.begin_year.calls.size == if not is_summer and order is :next { 1 } else { 0 }

  text = match order {
    :help => "{manual.orders}"
    :rules => "{manual.rules}"
    :quit => "The kingdom drifts away over the hills."
    :next if game.season is :winter(_) => {
      game.begin_year()
      week_view.opening(game)
    }
    _ if game.season is :winter(_) => "{winter}"
    :look(course) => week_view.from(game, course.from(game.flight.position))
    :market => market_view.page(game)
    :survey => week_view.survey(game)
    :fly(course) => {
      game.fly(course.from(game.flight.position))
      week_view.from(game, game.flight.position)
    }
    :pay(village, offer) => {
      outcome = game.pay(village, offer)
      basket_view.payment(game.neighbor(village), outcome, game.treasury)
    }
    :sell(village, demand) => {
      outcome = game.sell(village, demand)
      basket_view.sale(game.neighbor(village), outcome, game.treasury)
    }
    :buy(village, count) => {
      cost = game.buy(village, count)
      basket_view.purchase(village, count, cost, game.stock, game.treasury)
    }
    :unmoor => {
      game.unmoor()
      "The basket is up. Power {game.flight.power}/{flight.power_limit(game.stock)}."
    }
    :next => end_week(edit game)
  }

  Reply { text, is_last: order is :quit or game.is_over() }
}

fn end_week(edit game: Game) -> Text {
  on_terms =
    game.neighbors.filter(neighbor => neighbor.uses_basket()).map(neighbor => neighbor.village)
  game.end_week()

  var pages =
    on_terms.filter(village => not game.neighbor(village).uses_basket()).map(basket_view.departure)
  if game.season is :winter(accounts) {
    pages.push(harvest_view.page(accounts, game.year))
    pages.push(if game.is_over() { harvest_view.verdict(game) } else { winter })
  } else {
    pages.push(week_view.opening(game))
  }

  pages.join("\n\n")
}

fn flight_refusal(refusal: flight.Refusal) -> Text {
  match refusal {
    :short_of_power(needed, held) => "That takes {needed} power, and you have {held}."
    :moored => "The basket is down, so the kingdom is moored. Type unmoor to haul it up."
    :not_moored => "The basket is already up."
    :shade_sold => "Shade that you've sold or given keeps the kingdom moored until next week."
  }
}

fn purchase_refusal(refusal: granary.Refusal) -> Text {
  match refusal {
    :short_of_room(room) => "That won't fit. The granary has room for {bushels(room)}."
    :short_of_crowns(cost, held) => "That costs {crowns(cost)}, and you have {held.with_commas()}."
  }
}
