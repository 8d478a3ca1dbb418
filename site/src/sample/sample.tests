test "the sample's cases are at the same stages on any day of the week" {
  today = Date { year: 2027, month: 1, day: each(1..=7) }
  register = alder_mills(today)
  stages = register.cases.values().map(case => register.plan(case, today).stage)
  expect stages
    == [:closed, :closed, :to_decide, :waiting, :fresh_notices, :first_notices, :to_sign]
  expect register.cases.all((_, case) => case.current.date <= today)
}

test "a blank register has only a table" {
  register = blank()
  expect register.kinds.size == 11 and register.parcels.is_empty() and register.cases.is_empty()
}
