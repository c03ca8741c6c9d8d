fn entry(supplier_id: Str, cost: Usd, turn: Int) -> Entry { Entry { supplier_id, cost, turn } }

test "the lowest cost is first, and a tie goes to whoever got there first" {
  field = [entry("a", 900, 4), entry("b", 950, 1), entry("c", 900, 2), entry("d", -5, 9)]
  expect field.map(it => place(it, field)) == [3, 4, 2, 1]
  expect leader(field)?.supplier_id == "d"
  expect leader(field[..3])?.supplier_id == "c"
  expect leader([]) is none
}

// Dividing the costs makes ties common.
test "places match a stable sort of the bids in the order that they came" (costs: List<u8>) {
  var field = List<Entry>()
  for turn, cost in costs { field.push(entry("s{turn}", Usd(Int(cost) / 32), turn)) }
  for i, sorted in field.sorted_by(it => it.cost) {
    expect place(sorted, field.reversed()) == i + 1
  }
}
