// One player's way through a season. Each function has to be given the season that the game began
// with.
part game_rules

import server/store
import ./fruit { Day, Orange }
import ./line { Outcome, Setup }
import ./market { Money, Order }
import ./plan { Plan }
import ./season { Season }

pub type Game {
  pub readonly days_played: Size = 0,
  pub readonly storage: List<Orange> = [],
  pub readonly shipped: List<Size>,  // For each order, the cartons that it has had so far.
  pub readonly earnings: Money = 0,
}

pub Game is store.Row
pub Game is Equal

pub data Earnings { cartons: Money, bonuses: Money, juice: Money }

pub fn Earnings.total(self) -> Money { @cartons + @bonuses + @juice }

// The record of a day. `shipped` is the game's, as it was at the end of that day.
pub data Shift {
  plan: Plan,
  from_storage: Size,
  outcome: Outcome,
  shipped: List<Size>,
  earnings: Earnings,
}

pub type TurnError = season_over | wrong_day(today: Day)

pub fn Game.new(season: Season) -> Game { Game { shipped: List.filled(season.orders.size, 0) } }

// Returns the day that's to be played next, or none once the season is over.
pub fn Game.today(self, season: Season) -> Day? {
  if @days_played < season.days.size { u8(@days_played + 1) } else { none }
}

// The player names the day, so that a plan that's sent twice isn't used for tomorrow as well.
pub fn Game.play(edit self, season: Season, day: Int, plan: Plan) -> Shift {
  require @shipped.size == season.orders.size

  // A workable plan for the next day is always accepted, and nothing else is.
  claim succeeds
    == (day == old @days_played + 1
      and day <= season.days.size
      and plan.is_workable(season.equipment, season.demands(u8(day), old @shipped)))

  // A player who is refused for the day is told truly where their game stands.
  claim if fails TurnError(reason) {
    match reason {
      :season_over => @days_played >= season.days.size
      :wrong_day(next) => next == @days_played + 1 and next <= season.days.size and next != day
    }
  }

  // Every orange that was picked today or came out of storage ends up in exactly one place, and
  // what's stored is there tomorrow.
  claim if succeeds {
    every orange: Orange {
      result.outcome.places_of(orange)
        == (old @storage).count_of(orange) + season.crop(u8(day)).count_of(orange)
    }
  }

  claim if succeeds { @storage == result.outcome.stored }

  // The stored fruit runs first and then the fresh, and on every lap each orange goes to the first
  // matching outlet that has room.
  claim if succeeds {
    wanted = season.demands(u8(day), old @shipped)
    result.outcome.follows_rules(
      Setup { day: u8(day), equipment: season.equipment, plan, demands: wanted },
      old @storage + season.crop(u8(day)),
    )
  }

  // A carton ships only as its buyer asked, and on one of its order's days.
  claim if succeeds {
    every carton in result.outcome.cartons {
      season.orders.get(carton.order - 1) is some(order)
        and carton.meets(order.buyer.carton)
        and order.first_day <= day <= order.last_day
    }
  }

  // Each carton is counted against its order, and no order gets too many.
  claim if succeeds {
    every at, order in season.orders {
      @shipped[at] == (old @shipped)[at] + result.outcome.cartons_for(at + 1)
        and @shipped[at] <= max(order.cartons, (old @shipped)[at])
    }
  }

  // The shift pays for just what it did, and the game's earnings rise by that much.
  claim if succeeds {
    result.earnings.are_due(season, result.outcome, old @shipped)
      and @earnings == old @earnings + result.earnings.total()
  }

  // Nothing is paid for twice or left unpaid, however the cartons are spread over the days: juice
  // aside, earnings keep step with the worth of all that has shipped. No shift costs money.
  claim if succeeds {
    (@earnings - old @earnings - result.earnings.juice).units
      == worth_of(season.orders, @shipped) - worth_of(season.orders, old @shipped)
  }

  claim @earnings >= old @earnings

  // The shift is a true record of the day.
  claim if succeeds {
    result.plan == plan and result.from_storage == old @storage.size and result.shipped == @shipped
  }

  // Each day is played once and in order, and a refusal changes nothing.
  claim if succeeds {
    day == old @days_played + 1 and @days_played == day
  } else {
    identical(self, old self)
  }

  today = @today(season) else fail TurnError.season_over
  if day != today { fail TurnError.wrong_day(today) }
  demands = season.demands(today, @shipped)
  plan.check(season.equipment, demands)

  // Storage is emptied onto the line ahead of the fresh fruit.
  setup = Setup { day: today, equipment: season.equipment, plan, demands }
  outcome = line.run(setup, @storage + season.crop(today))
  shipped = List.filled_by(@shipped.size, at => Size(@shipped[at] + outcome.cartons_for(at + 1)))
  earnings = earnings_of(season, outcome, @shipped)
  proof due_pay_is_added_worth(season, earnings, outcome, @shipped, shipped)
  from_storage = @storage.size

  @days_played += 1
  @storage = outcome.stored
  @shipped = shipped
  @earnings += earnings.total()
  Shift { plan, from_storage, outcome, shipped, earnings }
}

// `earlier` is the cartons that each order had before this outcome.
fn earnings_of(season: Season, outcome: Outcome, earlier: [Size]) -> Earnings {
  claim result.are_due(season, outcome, earlier)

  var earnings = Earnings { cartons: 0, bonuses: 0, juice: season.juice_price * outcome.juice.size }
  for at, order in season.orders {
    invariant earnings.juice.units == season.juice_price.units * outcome.juice.size
    invariant earnings.cartons.units
      == range_list(0, at).sum(done => sales_to(season.orders, done, outcome))
    invariant earnings.bonuses.units
      == range_list(0, at).sum(done => bonus_due(season.orders, done, outcome, earlier))

    cartons = outcome.cartons_for(at + 1)
    earnings.cartons += order.buyer.carton_price * cartons
    if earlier[at] < order.cartons <= earlier[at] + cartons { earnings.bonuses += order.bonus }
  }

  proof sales_add_up(season.orders, outcome, season.orders.size)
  earnings
}
