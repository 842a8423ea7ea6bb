fn owing(amounts: [Money]) -> List<Unpaid> {
  List.filled_by(amounts.size, at => Unpaid { job_id: at + 1, due: amounts[at], written_off: 0 })
}

fn amounts_paid(amount: Amount, dues: [Money]) -> List<Money> {
  in_turn(amount, owing(dues)).map(part => Money.units(part.amount.units))
}

test "money pays each due in turn, and the last gets what's left over" {
  expect amounts_paid(10, [10, 5]) == [10] and amounts_paid(10.01, [10, 5]) == [10, 0.01]
  expect amounts_paid(3, [10, 5]) == [3] and amounts_paid(20, [10, 5]) == [10, 10]
  expect amounts_paid(1, []) fails error.Error { code: "nothing_to_pay", .. }
}

test "only the jobs that the money reaches count toward the limit" {
  dues = List.filled<Money>(51, 1)
  expect amounts_paid(50, dues).size == 50 and amounts_paid(99, dues[..50]).last() == 50
  expect amounts_paid(50.01, dues) fails error.Error { code: "too_many_jobs", .. }
}
