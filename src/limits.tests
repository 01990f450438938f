import ./lines { verdict_of }

// The example kiln without its lag, so that nothing waits.
pub const no_lag = Limits { max_temperature: 1300, max_climb: 300, max_cool: 150, runaway: 40 }

fn limits_verdict(text: Str) -> Text { verdict_of(() => parse(text)) }

test "the limits can come in any order" {
  expect parse("runaway 40\nmax_cool 150.5\nmax_climb 300\nmax_temperature 1,300")
    == Limits { max_temperature: 1300, max_climb: 300, max_cool: 150.5, runaway: 40 }
}

test limits_verdict {
  "max_temperature 1\nmax_climb 1\nmax_cool 1" => "0: runaway is missing"
  "runaway 40\nrunaway 50"                     => "2: runaway is given twice"
  "max_heat 40"                                => `1: there's no limit called "max_heat"`
  "runaway = 40"                               => `1: expected a line like "max_climb 300"`
}

const basics = "max_temperature 1,300\nmax_climb 300\nmax_cool 150\nrunaway 40\n"

test "lag and max_wait are optional, and can come anywhere" {
  expect parse(basics).waiting is none
  expect parse("max_wait 1h30m\n{basics}lag 39.9").waiting == Waiting { lag: 39.9, max_wait: 90m }
  expect parse("lag 0.1\n{basics}max_wait 1ms").waiting == Waiting { lag: 0.1, max_wait: 1ms }
}

fn waiting_verdict(text: Str) -> Text { limits_verdict("{basics}{text}") }

test waiting_verdict {
  "lag 5"                    => "0: lag is given without max_wait"
  "max_wait 10m"             => "0: max_wait is given without lag"
  "lag 40\nmax_wait 10m"     => "0: lag has to be below runaway, but 40 isn't below 40"
  "lag 40.1\nmax_wait 10m"   => "0: lag has to be below runaway, but 40.1 isn't below 40"
  "lag 0\nmax_wait 10m"      => `5: lag has to be a number above 0, like 5 or 2.5, but found "0"`
  "lag -5\nmax_wait 10m"     => `5: lag has to be a number above 0, like 5 or 2.5, but found "-5"`
  "lag 5\nmax_wait 0s"       => `6: max_wait has to be a time above 0, like 10m, but found "0s"`
  "lag 5\nmax_wait -1m"      => `6: max_wait has to be a time above 0, like 10m, but found "-1m"`
  "lag 5\nmax_wait 10"       => `6: max_wait has to be a time above 0, like 10m, but found "10"`
  "lag 5\nlag 6"             => "6: lag is given twice"
  "max_wait 1m\nmax_wait 2m" => "6: max_wait is given twice"
}
