fn survival(survived: Int, runs: Runs) -> Estimate {
  Tally { survived, runs }.survival(Confidence.for_all(1))
}

fn Estimate.ends(self) -> Text { "{@low.to_fixed(4)} {@high.to_fixed(4)}" }

expect [1, 5, 50].map(n => Confidence.for_all(n).z.to_fixed(4)) == ["1.9600", "2.5758", "3.2905"]

// The figures are from Newcombe's two papers of 1998, in Statistics in Medicine 17.
test "intervals match the published ones" {
  expect survival(81, 263).ends() == "0.2553 0.3662"
  expect survival(15, 148).ends() == "0.0624 0.1605"
  expect survival(0, 20).ends() == "0.0000 0.1611"
  expect survival(1, 29).ends() == "0.0061 0.1718"
  expect survival(56, 70).minus(survival(48, 80)).ends() == "0.0524 0.3339"
  expect survival(9, 10).minus(survival(3, 10)).ends() == "0.1705 0.8090"
  expect survival(0, 10).minus(survival(0, 20)).ends() == "-0.1611 0.2775"
}

test "an interval has some width, holds its estimate and stays within 0 and 1" (
  survived: u32,
  died: u32,
) {
  if survived == 0 and died == 0 { return }
  estimate = survival(survived, Int(survived) + died)
  expect 0.0 <= estimate.low <= estimate.value <= estimate.high <= 1.0
  expect estimate.low < estimate.high
}

test "about 95 intervals in 100 hold the true chance" {
  truth = each(0.02, 0.3, 0.5, 0.9)
  runs = 1000
  var coverage = 0.0, ln_ways = 0.0
  for survived in 0..=runs {
    (s, d) = (F64(survived), F64(runs - survived))
    estimate = survival(survived, runs)
    if estimate.low <= truth <= estimate.high {
      coverage += (ln_ways + s * truth.ln() + d * (1.0 - truth).ln()).exp()
    }

    ln_ways += (d / (s + 1.0)).ln()
  }

  expect 0.94 < coverage < 0.96
}
