fn form(factors: [Int]) -> Form {
  var terms = List<linear.Term>()
  for index, factor in factors {
    terms.push(linear.Term { index, factor: Integer.from_int(factor) })
  }

  Form { terms, constant: Integer.from_int(0) }
}

fn axis(size: Size, index: Size, factor: Int) -> Form {
  form(List.filled_by(size, i => if i == index { factor } else { 0 }))
}

// Returns the cheapest point's coordinates, and breaks ties toward the largest ones.
fn cheapest(costs: [Int], constraints: [Constraint]) -> List<Text>? {
  size = costs.size
  goals = [form(costs)] + List.filled_by(size, i => axis(size, i, -1))
  signs = List.filled_by(size, i => Constraint.at_least(axis(size, i, 1), "0"))
  point = try minimize(size, goals, signs + constraints)
  point.tops.map(top => "{top}/{point.bottom}")
}

test "the answer is exact" {
  rules = [Constraint.at_least(form([3, 1]), "1"), Constraint.at_least(form([1, 2]), "1.5")]
  expect cheapest([1, 1], rules) == ["1/10", "7/10"]
  expect cheapest([1, 3], rules) == ["3/2", "0/2"]
  expect cheapest([1, 1], []) == ["0/1", "0/1"]
}

test "later goals break ties" {
  rules = [Constraint.at_least(form([1, 1, 1]), "5"), Constraint.at_most(form([1, 0, 0]), "2")]
  expect cheapest([1, 1, 1], rules[..] + rules) == ["2/1", "3/1", "0/1"]
}

test "constraints that can't all be met have no answer" {
  rules = [Constraint.at_least(form([1, 1]), "2"), Constraint.at_most(form([2, 3]), "3.99")]
  expect cheapest([1, 1], rules) is none
  expect cheapest([], [Constraint.at_least(form([]), "1")]) is none
}

test "many constraints can meet in the answer" {
  rules = List.filled_by(30, i => Constraint.at_least(form([i, 29 - i, 15]), "29"))
  expect cheapest([1, 1, 2], rules) == ["1/1", "1/1", "0/1"]
}
