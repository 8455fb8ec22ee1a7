// Tells a change of units from a good or a bad year.
import ./samples { Spread }
import ./units { Quantity, Unit }

// The second values are `ratio` times the first. `guess` is a change of units that would do that.
pub data Jump { ratio: F64, guess: (Unit, Unit)? }

// A jump this large is suspect whatever is measured. A smaller one has to be close to a conversion.
const large_ratio = 7.0
const small_ratio = 1.8

// No field is usually this warm in Celsius, so higher readings are in another unit.
pub const too_warm = 45.0

// How far apart two sizes are, as a factor of 1 or more.
pub fn factor_between(a: F64, b: F64) -> F64 { max(a.abs() / b.abs(), b.abs() / a.abs()) }

// Returns the jump between two sets of nonzero values, if they seem to be in different units.
// `stated` is the unit that the first are said to be in.
pub fn between(first: Spread, second: Spread, quantity: Quantity?, stated: Unit? = none) -> Jump? {
  if first.has(second.middle) or second.has(first.middle) { return none }
  ratio = second.middle / first.middle
  factor = factor_between(first.middle, second.middle)
  if quantity == :temperature {
    // 2 °C and 20 °C differ by a season, whatever their ratio.
    warmer = max(first.middle, second.middle)
    if warmer < too_warm { return none }
    if temperature_change(first.middle, second.middle) is some(guess) {
      return Jump { ratio, guess }
    }

    return if factor >= large_ratio and warmer > 100.0 { Jump { ratio, guess: none } } else { none }
  }

  if ratio < 0.0 or factor < small_ratio { return none }
  tolerance = if factor >= large_ratio { 1.35 } else { 1.15 }
  guess = changes_of(quantity).first_where(((from, to)) => {
    (stated else from) == from and factor_between(units.convert(1.0, from, to), ratio) <= tolerance
  })

  if factor >= large_ratio or (guess is not none and not first.overlaps(second)) {
    Jump { ratio, guess }
  } else {
    none
  }
}

fn temperature_change(first: F64, second: F64) -> (Unit, Unit)? {
  changes_of(:temperature).first_where(((from, to)) => {
    celsius = units.convert(first, from, :celsius)
    celsius < too_warm
      and (celsius - units.convert(second, to, :celsius)).abs() <= 8.0
      and celsius > -too_warm
  })
}

// The commoner units come first.
fn changes_of(quantity: Quantity?) -> List<(Unit, Unit)> {
  choices = Unit.all.filter(unit => unit.quantity == quantity)
  choices.flat_map(from => choices.filter(to => to != from).map(to => (from, to)))
}
