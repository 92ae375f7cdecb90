// The lemmas that `break_down` needs to go through the causes.
part of losses

spec fn count_in_slot(oranges: [Orange], slot: Int) -> Int {
  oranges.count(orange => slot_for(orange.grade, orange.mm) == slot)
}

proof fn nothing_is_usable_of_nothing(stock: [Int], unmet: [Demand]) {
  require stock.size == slot_count, every count in stock { count == 0 }
  claim is_most_usable(0, stock, unmet)

  cut = stock.map(_ => true)
  prove every demand: Demand { shortfall_outside(cut, demand) == 0 }
  prove every sharing: Sharing {
    if sharing.is_possible(stock, unmet) { sharing.total() == 0 }
  } by {
    no_sharing_passes_a_limit(cut, stock, sharing.shares)
  }

  turns_are_possible(stock, unmet)
}

proof fn most_usable_is_within_shortfall(count: Int, stock: [Int], unmet: [Demand]) {
  require is_most_usable(count, stock, unmet)
  claim count <= unmet.sum(demand => shortfall_of(demand))

  prove every sharing: Sharing {
    if sharing.is_possible(stock, unmet) {
      sharing.total() <= unmet.sum(demand => shortfall_of(demand))
    }
  } by {
    permutation_sum(
      sharing.shares.map(share => share.demand),
      unmet,
      demand => shortfall_of(demand),
    )
    prove sharing.total() <= sharing.shares.sum(share => shortfall_of(share.demand))
  }
}

proof fn next_cause(juice: [Juiced], cause: JuiceReason) {
  rank = rank_of(cause)
  oranges = juice.filter(juiced => juiced.reason == cause).map(juiced => juiced.orange)
  claim oranges.size == juiced_by(juice, cause)
  claim juice.count(juiced => rank_of(juiced.reason) < rank + 1)
    == juice.count(juiced => rank_of(juiced.reason) < rank) + oranges.size
  claim every slot in 0..slot_count {
    stock_of(juice, rank + 1)[slot] == stock_of(juice, rank)[slot] + count_in_slot(oranges, slot)
  }
}

proof fn skipping_a_cause(losses: [Loss], juice: [Juiced], unmet: [Demand], cause: JuiceReason) {
  rank = rank_of(cause)

  require explain_first(losses, juice, unmet, rank)

  claim if juiced_by(juice, cause) == 0 { explain_first(losses, juice, unmet, rank + 1) }

  if juiced_by(juice, cause) == 0 { prove stock_of(juice, rank + 1) == stock_of(juice, rank) }
}

proof fn adding_a_cause(losses: [Loss], juice: [Juiced], unmet: [Demand], added: Loss) {
  rank = rank_of(added.cause)

  require explain_first(losses, juice, unmet, rank)
  require added.lost + added.surplus == juiced_by(juice, added.cause),
    juiced_by(juice, added.cause) > 0
  require is_most_usable(
    losses.sum(loss => loss.lost) + added.lost,
    stock_of(juice, rank + 1),
    unmet,
  )

  claim explain_first(losses + [added], juice, unmet, rank + 1)
}

proof fn reordering_losses(losses: [Loss], reordered: [Loss], juice: [Juiced], unmet: [Demand]) {
  require explain(losses, juice, unmet), is_permutation(reordered, losses)
  claim explain(reordered, juice, unmet)
}

proof fn explanations_agree(
  first: [Loss],
  second: [Loss],
  juice: [Juiced],
  unmet: [Demand],
  relisted: [Demand],
  loss: Loss,
) {
  require explain(first, juice, unmet), explain(second, juice, relisted)
  require is_permutation(unmet, relisted), first.has(loss)
  claim any other in second {
    other.cause == loss.cause and other.lost == loss.lost and other.surplus == loss.surplus
  }

  rank = rank_of(loss.cause)
  prove every count in 0..=causes.size { lost_to(first, count) == lost_to(second, count) } by {
    most_usable_is_unique(
      lost_to(first, count),
      lost_to(second, count),
      stock_of(juice, count),
      unmet,
      relisted,
    )
  }

  lost_to_one_cause(first, loss)
  if second.first_where(other => other.cause == loss.cause) is some(twin) {
    lost_to_one_cause(second, twin)
  }
}

proof fn most_usable_is_unique(
  first: Int,
  second: Int,
  stock: [Int],
  unmet: [Demand],
  relisted: [Demand],
) {
  require is_most_usable(first, stock, unmet), is_most_usable(second, stock, relisted)
  require is_permutation(unmet, relisted)
  claim first == second
}

proof fn lost_to_one_cause(losses: [Loss], loss: Loss) {
  require losses.has(loss), losses.count(other => other.cause == loss.cause) == 1

  rank = rank_of(loss.cause)
  claim lost_to(losses, rank + 1) == lost_to(losses, rank) + loss.lost
}
