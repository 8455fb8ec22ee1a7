fn near(middle: F64) -> Spread {
  Spread { low: middle - middle.abs() / 10.0, middle, high: middle + middle.abs() / 10.0 }
}

fn guess_for(first: F64, second: F64, quantity: Quantity?) -> (Unit, Unit)? {
  between(near(first), near(second), quantity)?.guess
}

test "familiar conversions are named" {
  expect guess_for(5200.0, 4.9, :crop_yield) == (:kg_ha, :t_ha)
  expect guess_for(90.0, 36.0, :length) == (:cm, :inch)
  expect guess_for(0.13, 12.5, :proportion) == (:fraction, :percent)
  expect guess_for(18.0, 70.0, :temperature) == (:celsius, :fahrenheit)
  expect guess_for(290.0, 15.0, :temperature) == (:kelvin, :celsius)
}

test "a large jump is suspect even with no conversion to name" {
  expect between(near(3.0), near(3000.0), none) == Jump { ratio: 1000.0, guess: none }
  expect between(near(18.0), near(180.0), :temperature) == Jump { ratio: 10.0, guess: none }
}

test "a drought or a season isn't a change of units" {
  expect between(near(5200.0), near(2100.0), each(:crop_yield, none)) is none
  expect between(near(each(-5.0, 1.0)), near(28.0), :temperature) is none
  expect between(near(50.0), near(80.0), :temperature) is none
  expect between(Spread { low: 0.2, middle: 8.0, high: 30.0 }, near(0.4), :length) is none
}
