import ./lines { format_degrees }

test read_number {
  "1,225"    => Number { amount: 1225, scale: :celsius }
  "1,225F"   => Number { amount: 1225, scale: :fahrenheit }
  "2192.9F"  => Number { amount: 2192.9, scale: :fahrenheit }
  "65504.1F" => none
  "12,25F"   => none
  "600.25F"  => none
  "600.F"    => none
  "-4F"      => none
  "600f"     => none
  "600°F"    => none
  "600FF"    => none
  "600C"     => none
  "F600"     => none
  "F"        => none
}

fn target_of(word: Str, direction: Direction) -> Degrees? {
  (try read_number(word)).celsius_target(direction)?.fired
}

fn rate_of(word: Str) -> Degrees? { (try read_number(word)).celsius_rate().fired }

test target_of {
  "0F", :climb      => none
  "31.9F", :cool    => none
  "32F", :cool      => 0
  "32.1F", :climb   => 0
  "32.1F", :cool    => 0.1
  "150F", :climb    => 65.5
  "150F", :cool     => 65.6
  "212F", :climb    => 100
  "220F", :climb    => 104.4
  "220F", :cool     => 104.5
  "900F", :cool     => 482.2
  "1,225F", :climb  => 662.8
  "65,504F", :climb => 36_373.3
}

test rate_of {
  "0F"      => 0
  "0.1F"    => 0
  "0.2F"    => 0.1
  "13.5F"   => 7.5
  "100F"    => 55.5
  "400F"    => 222.2
  "65,504F" => 36_391.1
}

test "a number without an F is left as it is" (degrees: Degrees, direction: Direction) {
  expect target_of(format_degrees(degrees), direction) == degrees
    and rate_of(format_degrees(degrees)) == degrees
}
