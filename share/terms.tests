// Each step is its days before and its percentage.
pub fn terms_of(day_rate: Rate, steps: [(Int, Int)]) -> Terms {
  Terms { day_rate, steps: steps.map(((days_before, percent)) => FeeStep { days_before, percent }) }
}

// A quarter from a week before, half from three days before, and all of it on the day.
pub fn usual_terms(day_rate: Rate) -> Terms { terms_of(day_rate, [(7, 25), (3, 50), (0, 100)]) }

test "the fee rises on the very day that each step is reached, in whatever order they were typed" {
  terms = each(usual_terms(400), terms_of(400, [(3, 50), (0, 100), (7, 25)]))
  fees = [8, 7, 4, 3, 1, 0].map(notice => "{terms.fee(notice)}")
  expect fees == ["0.00", "100.00", "100.00", "200.00", "200.00", "400.00"]
}

test "a fee is rounded to the nearest cent" {
  expect usual_terms(333.33).fee(7) == 83.33
  expect usual_terms(333.33).fee(3) == 166.67
}

test "with no steps, canceling is always free" (notice: Int) {
  expect terms_of(400, []).fee(notice) == 0
}

test "each step has to raise the fee" {
  expect terms_of(400, [(0, 100), (7, 25)]).has_rising_steps()
  expect terms_of(400, []).has_rising_steps()
  expect not terms_of(400, [(7, 50), each((3, 25), (3, 50), (7, 75))]).has_rising_steps()
}
