// After the last lap, the crew tips each order's part cartons together.
part of line

// An orange from the part carton of the outlet at index `at`.
data Loose { at: Size, orange: Orange }

// The fruit that neither ships nor fails inspection is left in the part carton that it came from.
fn Line.combine_part_cartons(edit self, setup: Setup) {
  for order in 1..=setup.demands.size {
    row = @line_up(setup, order)
    for group in row.chunks(setup.demands[order - 1].carton.count) { @combine(setup, order, group) }
  }
}

// Empties the order's part cartons, and returns their fruit by outlet and then as it landed.
fn Line.line_up(edit self, setup: Setup, order: Int) -> List<Loose> {
  var row = List<Loose>()
  for at, outlet in setup.plan.outlets {
    if outlet is :pack(packing) and packing.order == order {
      row += replace(edit @open_cartons[at], []).map(orange => Loose { at, orange })
    }
  }

  row
}

fn Line.combine(edit self, setup: Setup, order: Int, group: [Loose]) {
  carton = Carton { order, outlet: group[0].at + 1, oranges: group.map(loose => loose.orange) }
  is_full = group.size == setup.demands[order - 1].carton.count
  if is_full and not @is_one_too_many(setup, carton) {
    @close_carton(setup, carton)
  } else {
    @put_back(group)
  }
}

fn Line.put_back(edit self, group: [Loose]) {
  for loose in group { @open_cartons[loose.at].push(loose.orange) }
}
