fn owing(amounts: [Money]) -> List<Unpaid> {
  List.filled_by(amounts.size, at => Unpaid { job_id: at + 1, due: amounts[at], written_off: 0 })
}

fn shares(amount: Amount, dues: [Money]) -> List<Money> {
  in_turn(amount, owing(dues)).map(part => Money.units(part.amount.units))
}

test "money pays each due in turn, and the last gets what's left over" {
  expect shares(10, [10, 5]) == [10] and shares(10.01, [10, 5]) == [10, 0.01]
  expect shares(3, [10, 5]) == [3] and shares(20, [10, 5]) == [10, 10]
  expect shares(1, []) fails error.Error { code: "nothing_to_pay", .. }
}

test "only the jobs that the money reaches count toward the limit" {
  dues = List.filled<Money>(51, 1)
  expect shares(50, dues).size == 50 and shares(99, dues[..50]).last() == 50
  expect shares(50.01, dues) fails error.Error { code: "too_many_jobs", .. }
}
