fn labels(low: Int, high: Int, step: Int) -> Text {
  scale = Scale { places: 1 }
  axis = Axis { low: Integer.from_int(low), high: Integer.from_int(high), scale, characters: 50 }
  axis.ticks(Grid(Integer.from_int(step))).map(tick => scale.show(tick)).join(" ")
}

test labels {
  0, 600, 150               => "0 15 30 45 60"
  -123, 234, 1              => "-10 0 10 20"
  10_000_001, 10_000_019, 1 => "1000001"
}

test count_spacing {
  1.0   => 1
  6.5   => 2
  280.0 => 50
}
