// Says what's wrong with one fetch of a link. It's given no earlier crawl to compare with, only the
// approved version, so that small changes add up.
import ./crawl { Failure, Outcome }
import ./page { Page }
import ./profile { Percent, drift }

// At this much drift, a page no longer says what was approved.
const drift_limit = 50

pub type Problem = dead(Failure) | drifted(Percent)

// Whether the fetch failed, as opposed to bringing back a real page that's the wrong one.
pub fn Problem.is_failed_fetch(self) -> Bool {
  match self {
    :dead(_) => true
    :drifted(_) => false
  }
}

// Returns none if the link is sound.
pub fn diagnose(outcome: Outcome, approved: read Page?) -> Problem? {
  match outcome {
    :failed(failure) => :dead(failure)
    :page(page) => diagnose_page(page, approved)
  }
}

fn diagnose_page(page: Page, approved: read Page?) -> Problem? {
  amount = drift((try approved).profile, page.profile)
  if amount >= drift_limit { :drifted(amount) } else { none }
}
