// A proof about several strikes in a row, which nothing calls. A `proof fn` can't edit a value, so
// this makes the calls itself, and claims that what it ends with is always true.
part of strikes

// A link can't stay off the repair list by going wrong in different ways.
pub fn proof_that_four_strikes_condemn(
  take strikes: Strikes,
  problems: [Problem; 4],
  at: Moment,
) -> ProofOnly<Bool> {
  claim result

  strikes.record(problems[0], at)
  strikes.record(problems[1], at)
  strikes.record(problems[2], at)
  strikes.record(problems[3], at)
  proof_only(strikes.is_condemned())
}
