// An editor's word that a link is fine in spite of one kind of problem, until a date.
import time { Date }
import ./diagnosis { Problem, replacement_drift }

const longest_vouch_days = 366

pub type Excuse = blocked | drift

pub data Vouch { excuse: Excuse, editor: Text, until: Date }

// Returns none for a problem that nobody can vouch for.
pub fn excuse_for(problem: Problem) -> Excuse? {
  match problem {
    :dead(failure) if failure.is_block() => :blocked
    :drifted(amount) if amount < replacement_drift => :drift
    else => none
  }
}

// Whether a vouch may run until this date, given when its link was last fetched.
pub fn is_allowed_date(until: Date, fetched: Moment) -> Bool {
  0 <= time.days_between(time.date(fetched), until) <= longest_vouch_days
}

pub fn Vouch.has_expired(self, fetched: Moment) -> Bool { time.date(fetched) > @until }

pub fn Vouch.excuses(self, problem: Problem) -> Bool { excuse_for(problem) == @excuse }
