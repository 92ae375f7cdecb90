// After the last lap, the crew tips each order's part cartons together.
part of line

// An orange from the part carton of the outlet at index `at`.
data Loose { at: Size, orange: Orange }

spec fn count_in(row: [Loose], orange: Orange) -> Int { row.count(loose => loose.orange == orange) }

// The fruit that neither ships nor fails inspection is left in the part carton that it came from.
fn Line.combine_part_cartons(edit self, setup: Setup) {
  proved require @has_shipped_as_ordered(setup.demands)
  claim @has_shipped_as_ordered(setup.demands)
  claim every item: Orange { @places_of(item) == (old self).places_of(item) }
  claim @floor() == (old self).floor().after_combining(setup, setup.demands.size)

  // The outlets' counts of the fruit that they took and turned away stay as they were.
  claim @outcome.has_same_traffic(old @outcome)

  for done in 0..setup.demands.size {
    row = @line_up(setup, order: done + 1)
    @count_off(setup, done + 1, row)
  }
}

spec fn Outcome.has_same_traffic(self, other: Outcome) -> Bool {
  @tallies.size == other.tallies.size and every at, tally in @tallies {
    tally.taken == other.tallies[at].taken and tally.turned_away == other.tallies[at].turned_away
  }
}

// Empties the order's part cartons, and returns their fruit by outlet and then as it landed.
fn Line.line_up(edit self, setup: Setup, order: Int) -> List<Loose> {
  claim every item: Orange {
    @places_of(item) + count_in(result, item) == (old self).places_of(item)
  }

  claim Row { floor: @floor(), fruit: result }
    == (old self).floor().after_lining_up(setup, order, setup.plan.outlets.size)

  var row = List<Loose>()
  for at, outlet in setup.plan.outlets {
    if outlet is :pack(packing) and packing.order == order {
      oranges = replace(edit @open_cartons[at], [])
      fruit = oranges.map(orange => Loose { at, orange })
      prove every item: Orange { count_in(fruit, item) == oranges.count_of(item) }
      row += fruit
    }
  }

  row
}

fn Line.count_off(edit self, setup: Setup, order: Int, row: [Loose]) {
  proved require @has_shipped_as_ordered(setup.demands)
  claim @has_shipped_as_ordered(setup.demands)
  claim every item: Orange {
    @places_of(item) == (old self).places_of(item) + count_in(row, item)
  }

  claim @floor() == (old self).floor().after_counting_off(setup, order, row)
  claim @outcome.has_same_traffic(old @outcome)

  count = setup.demands[order - 1].carton.count
  var rest = row
  while rest.size >= count {
    invariant every item: Orange {
      @places_of(item) + count_in(rest, item) == (old self).places_of(item) + count_in(row, item)
    }

    invariant @floor().after_counting_off(setup, order, rest)
      == (old self).floor().after_counting_off(setup, order, row)

    @offer(setup, order, rest[..count])
    rest = rest[count..]
  }

  @put_back(rest)
}

fn Line.offer(edit self, setup: Setup, order: Int, group: [Loose]) {
  require group.size == setup.demands[order - 1].carton.count
  proved require @has_shipped_as_ordered(setup.demands)
  claim @has_shipped_as_ordered(setup.demands)
  claim every item: Orange {
    @places_of(item) == (old self).places_of(item) + count_in(group, item)
  }

  claim @floor() == (old self).floor().after_offering(order, setup.demands[order - 1], group)
  claim @outcome.has_same_traffic(old @outcome)

  carton = Carton { order, outlet: group[0].at + 1, oranges: group.map(loose => loose.orange) }
  if @is_one_too_many(setup, carton) { @put_back(group) } else { @close_carton(setup, carton) }
}

fn Line.put_back(edit self, fruit: [Loose]) {
  claim every item: Orange {
    @places_of(item) == (old self).places_of(item) + count_in(fruit, item)
  }

  claim @floor() == (old self).floor().after_putting_back(fruit)

  for done, loose in fruit {
    invariant every item: Orange {
      @places_of(item) == (old self).places_of(item) + count_in(fruit[..done], item)
    }

    @open_cartons[loose.at].push(loose.orange)
  }
}
