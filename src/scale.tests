import ./lines { show }

test read_number {
  "1,225"    => Number { amount: 1225, scale: :celsius }
  "1,225F"   => Number { amount: 1225, scale: :fahrenheit }
  "2192.9F"  => Number { amount: 2192.9, scale: :fahrenheit }
  "65504.1F" => none
  "12,25F"   => none
  "600.25F"  => none
  "600.F"    => none
  "-4F"      => none
  "600f"     => none
  "600°F"    => none
  "600FF"    => none
  "600C"     => none
  "F600"     => none
  "F"        => none
}

fn temperature_of(word: Str) -> Degrees? { (try read_number(word)).celsius_temperature() }
fn rate_of(word: Str) -> Degrees? { (try read_number(word)).celsius_rate() }

test temperature_of {
  "0F"      => none
  "31.9F"   => none
  "32F"     => 0
  "32.1F"   => 0.1
  "212F"    => 100
  "900F"    => 482.2
  "1,225F"  => 662.8
  "65,504F" => 36_373.3
}

test rate_of {
  "0F"      => 0
  "0.1F"    => 0.1
  "13.5F"   => 7.5
  "100F"    => 55.6
  "400F"    => 222.2
  "65,504F" => 36_391.1
}

test "a number without an F is left as it is" (degrees: Degrees) {
  expect temperature_of(show(degrees)) == degrees and rate_of(show(degrees)) == degrees
}
