// Evenly spaced points, such as the values that rounding can produce.
import big { Integer }

// The points `origin` + k × `step`, where `origin` is the lowest that isn't negative.
pub type Grid { pub readonly step: Integer, pub readonly origin: Integer }
  claim 0 <= @origin.value() < @step.value()

pub fn Grid.new(step: Integer, through: Integer = Integer.from_int(0)) -> Grid {
  require step.sign() > 0
  claim result.step == step and result.origin.value() == through.value().floor_mod(step.value())

  Grid { step, origin: divide(through, step).remainder }
}

// Returns the k of the nearest point at or below `value`.
pub fn Grid.index_of(self, value: Integer) -> Integer {
  claim 0 <= value.value() - (@origin.value() + result.value() * @step.value()) < @step.value()

  divide(value.sub(@origin), @step).quotient
}

pub fn Grid.point(self, index: Integer) -> Integer { @origin.add(index.mul(@step)) }
pub fn Grid.round_down(self, value: Integer) -> Integer { @point(@index_of(value)) }
pub fn Grid.round(self, value: Integer) -> Integer { @round_down(value.add(@step.shr(1))) }

pub fn Grid.halfway(self) -> Grid { Grid(@step, through: @origin.sub(@step.shr(1))) }

pub fn Grid.times(self, factor: Integer) -> Grid {
  Grid(@step.mul(factor), through: @origin.mul(factor))
}

pub spec fn Grid.holds(self, value: Int) -> Bool {
  value.floor_mod(@step.value()) == @origin.value()
}

pub fn Grid.has(self, value: Integer) -> Bool {
  claim result == @holds(value.value())

  division = divide(value, @step)
  proof division.remainder.equals_by_value(@origin)
  division.remainder == @origin
}

fn divide(value: Integer, step: Integer) -> big.Division {
  value.div_rem_floor(step) else panic("a grid's step is positive")
}
