// The case against a link: what has gone wrong since it was last sound or approved.
part proofs/strikes

import json { Json }
import ./diagnosis { Problem }

const strikes_to_condemn = 2

// Failed fetches and wrong pages are counted apart. Otherwise one failed fetch would condemn a link
// that already had a strike for drift.
pub type Strikes {
  pub readonly failures: Size = 0,  // In a row.
  pub readonly wrong_pages: Size = 0,
  pub readonly since: Moment? = none,
  pub readonly standing: Standing = :sound,
}
  claim if @standing is :sound { @failures == 0 and @wrong_pages == 0 }

pub Strikes is Json

pub type Standing = sound | suspect(Problem) | condemned(Problem)

pub fn Strikes.new() -> Strikes { Strikes {} }

pub fn Strikes.is_condemned(self) -> Bool { @standing is :condemned(_) }

pub fn Strikes.problem(self) -> Problem? {
  match @standing {
    :sound => none
    :suspect(problem) | :condemned(problem) => problem
  }
}

pub fn Strikes.record(edit self, finding: Problem?, at: Moment) {
  spec has_failed = finding is some(found) and found.is_failed_fetch()
  claim (@failures > 0) == has_failed
  claim (@standing is :sound) == (finding is none)

  // A failed fetch condemns a link exactly when the fetch before it failed too.
  claim if has_failed {
    @is_condemned() == ((old self).is_condemned() or old @failures > 0)
  }

  // A wrong page condemns it exactly when there has been another, whatever failed in between.
  claim if has_failed { @wrong_pages == old @wrong_pages }
  claim if finding is not none and not has_failed {
    @wrong_pages == old @wrong_pages + 1
      and @is_condemned() == ((old self).is_condemned() or old @wrong_pages > 0)
  }

  // Nothing that one fetch finds condemns a sound link, and only a sound fetch lets a link off.
  claim if old @standing is :sound { not @is_condemned() }
  claim if (old self).is_condemned() and finding is not none { @is_condemned() }

  problem = finding else {
    self = Strikes {}
    return
  }

  @since = @since else at
  if problem.is_failed_fetch() { @add_failure(problem) } else { @add_wrong_page(problem) }
}

fn Strikes.add_failure(edit self, problem: Problem) {
  @failures += 1
  if @failures >= strikes_to_condemn {
    @standing = :condemned(problem)
  } else if @standing is not :condemned(_) {
    @standing = :suspect(problem)
  }
}

fn Strikes.add_wrong_page(edit self, problem: Problem) {
  @failures = 0
  @wrong_pages += 1

  // A dead link that comes back as something else isn't let off.
  is_confirmed = @wrong_pages >= strikes_to_condemn or @standing is :condemned(_)
  @standing = if is_confirmed { :condemned(problem) } else { :suspect(problem) }
}
