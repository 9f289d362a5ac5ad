const gone = Problem.dead(:bad_status(404))
const changed = Problem.drifted(70)

fn standing_after(findings: [Problem?]) -> Standing {
  var strikes = Strikes {}
  for finding in findings { strikes.record(finding, Moment.epoch()) }
  strikes.standing
}

expect standing_after([gone]) == :suspect(gone)
expect standing_after([gone, gone]) == :condemned(gone)
expect standing_after([gone, none, gone]) == :suspect(gone)
expect standing_after([gone, gone, none]) == :sound
expect standing_after([changed]) == :suspect(changed)
expect standing_after([changed, gone]) == :suspect(gone)
expect standing_after([changed, gone, changed]) == :condemned(changed)
expect standing_after([changed, changed, gone]) == :condemned(changed)
expect standing_after([changed, changed, gone, gone]) == :condemned(gone)
expect standing_after([gone, gone, changed]) == :condemned(changed)
