// What a number of runs says about the chance of survival, and how sure that is.

// A run's number has to fit in a Size.
pub const max_runs = 1 << 56

pub type Runs = Int where 1 <= it <= max_runs

pub data Tally { survived: Int, runs: Runs } where 0 <= survived <= runs

// A fraction comes with its interval, so that there's no way to get one without the other.
pub data Estimate { value: F64, low: F64, high: F64 }

// How many standard errors an interval reaches to each side.
pub data Confidence { z: F64 }

// Returns the confidence that each of several intervals needs, so that all of them hold together
// 95% of the time (Bonferroni's correction).
pub fn Confidence.for_all(intervals: Int) -> Confidence {
  require intervals >= 1

  // A normal variable is more than z from 0 with probability erfc(z / √2), which falls as z grows.
  miss = 0.05 / F64(intervals)
  var low = 0.0, high = 40.0
  for _ in 0..60 {
    middle = (low + high) / 2.0
    if (middle / F64(2).sqrt()).erfc() > miss { low = middle } else { high = middle }
  }

  Confidence { z: high }
}

// Wilson's interval, which has some width even when every run survived, or none did.
pub fn Tally.survival(self, confidence: Confidence) -> Estimate {
  Estimate {
    value: F64(@survived) / F64(@runs),
    low: lower_bound(@survived, @runs, confidence.z),
    high: 1.0 - lower_bound(@runs - @survived, @runs, confidence.z),
  }
}

// This is the usual formula with its subtraction worked out, so that 0 successes give exactly 0.
fn lower_bound(successes: Int, runs: Runs, z: F64) -> F64 {
  (s, n) = (F64(successes), F64(runs))
  s * s / n / (s + z * z / 2.0 + z * (s * (n - s) / n + z * z / 4.0).sqrt())
}

// Newcombe's interval for a difference. The two estimates have to come from separate runs.
pub fn Estimate.minus(self, other: Estimate) -> Estimate {
  value = @value - other.value
  Estimate {
    value,
    low: value - (@value - @low).hypot(other.high - other.value),
    high: value + (@high - @value).hypot(other.value - other.low),
  }
}
