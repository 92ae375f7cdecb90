// How a ledger agrees with its game, for the claims in debrief.stet. None of this is built. Sums of
// money are in cents.
part of debrief

// Each orange that has been picked is packed, juiced or in storage, and the pay is for just what
// has shipped.
spec fn Ledger.balances(self, season: Season, game: Game) -> Bool {
  game.days_played <= season.days.size
    and game.shipped.size == season.orders.size
    and (every at, order in season.orders { game.shipped[at] <= order.cartons })
    and @packed + @cull + @juiced.size + game.storage.size
      == season.days[..game.days_played].sum(picking => picking.oranges)
    and @earned.cartons.units + @earned.bonuses.units == worth_of(season.orders, game.shipped)
    and @earned.cartons.units + @earned.bonuses.units + @earned.juice.units == game.earnings.units
}

// What filling every order would pay.
spec fn full_pay(orders: [Order]) -> Int {
  orders.sum(order => order.buyer.carton_price.units * order.cartons + order.bonus.units)
}

spec fn leftovers_of(season: Season, game: Game, ledger: Ledger) -> [Leftover] {
  ledger.juiced
    + game.storage.map(orange => left_over(orange, u8(season.days.size), :left_in_storage))
}

// An order that was filled is short of nothing.
spec fn unmet_of(orders: [Order], shipped: [Size]) -> [Shortfall] {
  range_list(0, orders.size).map(at => {
    cartons = max(orders[at].cartons - (shipped.get(at) else 0), 0)
    Shortfall { order: orders[at], oranges: cartons * orders[at].buyer.carton.count }
  })
}

spec fn MissedOrder.blames_no_later_day(self, orders: [Order]) -> Bool {
  orders.get(@order - 1) is some(terms) and every count in @fruit { count.day <= terms.last_day }
}

// What's lost to the first `ranks` causes.
spec fn lost_to(losses: [SeasonLoss], ranks: Int) -> Int {
  losses.sum(loss => if rank_of(loss.cause) < ranks { Int(loss.lost) } else { 0 })
}

// These two show that a ledger balances if it's given each of its game's shifts.
pub proof fn new_ledger_balances(season: Season) { claim Ledger {}.balances(season, Game(season)) }

pub fn ledger_keeps_step(
  season: Season,
  game: Game,
  ledger: Ledger,
  day: Day,
  plan: Plan,
) -> ProofOnly<Bool> fails nothing {
  claim result

  var next_game = copy game, next_ledger = copy ledger
  shift = next_game.play(season, day, plan) catch _ { return proof_only(true) }
  next_ledger.add(day, shift)
  proof places_add_up(shift.outcome, game.storage + season.crop(day))
  proof_only(not ledger.balances(season, game) or next_ledger.balances(season, next_game))
}

// The rest is the proof.
proof fn size_by_carton(cartons: [Carton]) {
  claim cartons.flat_map(carton => carton.oranges).size
    == cartons.sum(carton => carton.oranges.size)

  if cartons.size > 0 { size_by_carton(cartons[..cartons.size - 1]) }
}

proof fn packed_by_carton(cartons: [Carton], orange: Orange) {
  claim cartons.flat_map(carton => carton.oranges).count_of(orange)
    == cartons.sum(carton => carton.oranges.count_of(orange))

  if cartons.size > 0 { packed_by_carton(cartons[..cartons.size - 1], orange) }
}

proof fn places_add_up(outcome: Outcome, oranges: [Orange]) {
  require every orange: Orange { outcome.places_of(orange) == oranges.count_of(orange) }
  claim outcome.cartons.sum(carton => carton.oranges.size)
      + outcome.stored.size
      + outcome.juice.size
    == oranges.size

  packed = outcome.cartons.flat_map(carton => carton.oranges)
  placed = packed + outcome.stored + outcome.juice.map(juiced => juiced.orange)
  prove every orange: Orange { placed.count_of(orange) == outcome.places_of(orange) } by {
    packed_by_carton(outcome.cartons, orange)
  }

  prove is_permutation(placed, oranges)
  size_by_carton(outcome.cartons)
}
