// The prover can't follow `ln`, so the build tries it on every one of the 2^23 fractions.
part of stream

fn has_logarithm_in_range(step: u32) -> Bool { -17.0 <= to_fraction(step <<% 9).ln() <= -5e-8 }

type Survey { has_passed: Bool }
  claim if @has_passed {
    every step in 0..1 << 23 { has_logarithm_in_range(u32(step)) }
  }

fn survey_logarithms() -> Survey {
  for step in 0..1 << 23 {
    if not has_logarithm_in_range(u32(step)) { return Survey { has_passed: false } }
  }

  Survey { has_passed: true }
}

const survey = survey_logarithms()

// So every wait takes some time.
pub proof fn logarithm_is_in_range(bits: u32) {
  claim -17.0 <= to_fraction(bits).ln() <= -5e-8

  prove survey.has_passed
  prove has_logarithm_in_range(bits >> 9)
}
