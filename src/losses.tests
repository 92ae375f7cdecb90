import ./fixtures { grocer, oranges_of, three_fancy }
import ./fruit { Grade }
import ./line { JuiceReason }
import ./market { Buyer, Order }

const buyer = Buyer { ..grocer, carton: three_fancy }

const one_carton = Shortfall {
  order: Order { buyer, cartons: 1, first_day: 1, last_day: 1, bonus: 0 },
  oranges: 3,
}

fn juiced(reason: JuiceReason, grade: Grade, sizes: [Int]) -> List<Juiced> {
  oranges_of(grade, sizes).map(orange => Juiced { orange, reason })
}

fn described(juice: [Juiced], unmet: [Shortfall]) -> Text {
  break_down(juice, day: 1, unmet, Equipment {})
    .map(loss => "{loss.cause.name}: {loss.lost} lost, {loss.surplus} surplus")
    .join("; ")
}

test "cull isn't a loss" {
  expect described(juiced(:cull, :cull, [75]), [one_carton]) == ""
}

test "fruit is lost only if an order wanted its grade and size" {
  juice = juiced(:no_outlet, :fancy, [69, 70, 80]) + juiced(:no_outlet, :choice, [75])
  expect described(juice, [one_carton]) == "no_outlet: 1 lost, 3 surplus"
  expect described(juice, [Shortfall { ..one_carton, oranges: 0 }])
    == "no_outlet: 0 lost, 4 surplus"
}

test "no more is lost than the orders were short of, and the costliest cause comes first" {
  juice = juiced(:no_outlet, :fancy, [75, 75, 75, 75]) + juiced(:part_carton, :fancy, [75])
  expect described(juice, [one_carton])
    == "no_outlet: 2 lost, 2 surplus; part_carton: 1 lost, 0 surplus"
}

test "an orange that two orders wanted is lost once" {
  expect described(juiced(:overflow, :fancy, [75]), [one_carton, one_carton])
    == "overflow: 1 lost, 0 surplus"
}

test "all the good fruit in the juice is explained" (juice: List<Juiced>) {
  explained =
    break_down(juice, day: 1, [one_carton], Equipment {}).sum(loss => loss.lost + loss.surplus)
  expect explained == juice.count(item => item.reason is not :cull)
}
