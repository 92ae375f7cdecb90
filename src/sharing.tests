import graph
import random

fn set_of(orders: [Int]) -> OrderSet { OrderSet.of(100, order => orders.has(order)) }

test "a spare orange fits in by a chain through every order" {
  // Each orange goes to its first taker at first, which leaves only the last order with room.
  takers = List.filled_by(99, order => set_of([order, order + 1])) + [set_of([0])]
  var sharing = Sharing(takers.size, wanted: List.filled(100, 1))
  sharing.fill(takers)
  expect sharing.used() == 100
}

// The library's maximum flow, through each orange and then each order.
fn most_by_flow(takers: [List<Int>], wanted: [Size]) -> Int {
  (source, sink) = (wanted.size + takers.size, wanted.size + takers.size + 1)
  var edges = List.filled_by(wanted.size, order => (order, sink))
  for at, orders in takers {
    edges.push((source, wanted.size + at))
    for order in orders { edges.push((wanted.size + at, order)) }
  }

  network = graph.Network.from_edges(sink + 1, edges) else panic("every node exists")
  capacities = List.filled_by(edges.size, at => u32(wanted.get(at) else 1))
  network.max_flow(source, sink, capacities).total
}

test "a sharing uses as many as a maximum flow, each time that oranges gain takers" {
  for seed in 0..300 {
    var rng = random.new(seed)
    wanted = List.filled_by(rng.between(1, 100), _ => Size(rng.below(4)))
    var takers = List.filled(rng.below(2 * wanted.size + 1), List<Int>())
    var sharing = Sharing(takers.size, wanted)
    for _ in 0..4 {
      for edit orders in takers {
        if rng.chance(0.7) { orders.push(rng.below(wanted.size)) }
      }

      sharing.fill(takers.map(orders => set_of(orders)))
      expect sharing.used() == most_by_flow(takers, wanted)
    }
  }
}
