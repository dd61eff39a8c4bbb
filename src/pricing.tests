import ./plan_samples { PlanSample, plain_cost }

fn costs_in(text: Str) -> List<Cost> { sheet_for(plan.read(text)).costs.alone }

test "a group needs the sum of its units' needs, or the largest if the item is shared" {
  lines = "\n1 for 0.01\nA = 3 0\nB = 2 40"
  expect costs_in("[Power]{lines}") == [0, 3, 42, 45]
  expect costs_in("[Security] shared{lines}") == [0, 3, 42, 43]
  expect costs_in("[Power]{lines}\n[Security] shared{lines}") == [0, 6, 84, 88]
}

test "every group's cost is the plain model's" (sample: PlanSample) {
  items = sample.items()
  found = sheet_for(plan.read(sample.text()))
  expect found.names == List.filled_by(sample.unit_count, unit => "Unit {unit}")
  for group in groups.by_size(sample.unit_count) {
    expect found.costs.alone[group] == plain_cost(items, groups.members(group))
  }
}

test "a cost can be the largest amount, but not a cent more" {
  largest = "[Power]\n2 for 92,233,720,368,547,758.07\nA = 1\nB = 1"
  expect costs_in(largest) == [0, Int.max_value(), Int.max_value(), Int.max_value()]
  expect costs_in("{largest}\n[Fee]\n1 for 0.01\nA = 0\nB = 1") fails Mistake {
    line: none,
    message: "B would cost 92,233,720,368,547,758.08, "
      + "but amounts go up to 92,233,720,368,547,758.07",
  }
}

test "a price that's too large to add up only matters if it has to be paid" {
  dear = "[Power]\n1 for 92,233,720,368,547,758.07\nA = 10000 10000\nB = 10000 10000"
  expect costs_in(dear) fails Mistake { line: none, .. }
  expect costs_in("{dear}\n9999 for 0.01") == [0, 4, 4, 6]
}
