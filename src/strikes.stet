// The case against a link: what has gone wrong since it was last sound or approved.
import json { Json }
import ./diagnosis { Problem }

const strikes_to_condemn = 2

// Failed fetches and wrong pages are counted apart. Otherwise one failed fetch would condemn a link
// that already had a strike for drift.
pub type Strikes {
  pub readonly failures: Size = 0,  // In a row.
  pub readonly wrong_pages: Size = 0,
  pub readonly since: Moment? = none,
  pub readonly standing: Standing = :sound,
}

pub Strikes is Json

pub type Standing = sound | suspect(Problem) | condemned(Problem)

pub fn Strikes.new() -> Strikes { Strikes {} }

pub fn Strikes.is_condemned(self) -> Bool { @standing is :condemned(_) }

pub fn Strikes.problem(self) -> Problem? {
  match @standing {
    :sound => none
    :suspect(problem) | :condemned(problem) => problem
  }
}

pub fn Strikes.record(edit self, finding: Problem?, at: Moment) {
  problem = finding else {
    self = Strikes {}
    return
  }

  @since = @since else at
  if problem.is_failed_fetch() { @add_failure(problem) } else { @add_wrong_page(problem) }
}

fn Strikes.add_failure(edit self, problem: Problem) {
  @failures += 1
  if @failures >= strikes_to_condemn {
    @standing = :condemned(problem)
  } else if not @is_condemned() {
    @standing = :suspect(problem)
  }
}

fn Strikes.add_wrong_page(edit self, problem: Problem) {
  @failures = 0
  @wrong_pages += 1

  // A dead link that comes back as something else isn't let off.
  is_confirmed = @wrong_pages >= strikes_to_condemn or @is_condemned()
  @standing = if is_confirmed { :condemned(problem) } else { :suspect(problem) }
}
