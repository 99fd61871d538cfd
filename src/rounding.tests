import ./column
import ./number
import ./samples

// Returns the step, and the origin if it isn't 0. Values are separated by spaces or line breaks.
fn detected(values: Str) -> Text {
  read = column.read(values.replace(" ", "\n"))
  found = detect(read.values, number.power_of_ten(read.scale.places)).grid
  step = read.scale.show(found.step)
  if found.origin.is_zero() { step } else { "{step} from {read.scale.show(found.origin)}" }
}

test detected {
  "10 15 25 40"         => "5"
  "-0.75 0.25 0.50"     => "0.25"
  "1200 1500 1600"      => "100"
  "2.5 7.5 17.5"        => "5 from 2.5"
  "152.4 154.94 160.02" => "2.54"
  "1.3 7.9"             => "0.1"
  "0 1 1 0"             => "1"
  "3.25 3.25"           => "0.01"
  "500"                 => "1"
  "0"                   => "1"
}

test "the step of a rounded sample is found" (seed: u16) {
  step = each(0.01, 0.125, 1.0, 2.0, 5.0, 15.0)
  expect detected(samples.bell(150, 4.0 * step, step, seed)) == "{step}"
}
