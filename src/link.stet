// One link's approved version, its latest fetch and its strikes.
import json { Json }
import ./crawl { Fetch }
import ./diagnosis { Context, diagnose }
import ./page { Page }
import ./strikes { Strikes }

pub data Approval { page: Page, editor: Text, at: Moment }

pub type Link {
  pub readonly approval: Approval? = none,
  pub readonly latest: Fetch? = none,
  pub readonly strikes: Strikes = Strikes.new(),
}

pub Link is Json

pub table Refusal | message: Str {
  never_cited     | "it has never been cited"
  never_fetched   | "no crawl has fetched it yet"
  fetch_failed    | "its latest fetch failed"
  placeholder     | "the crawler saw an error page or a parked domain (--force overrules this)"
}

pub fn Link.new() -> Link { Link {} }

pub fn Link.approved_page(self) -> read Page? { (try @approval).page }

// False for a fetch that has been recorded already, or is older than one that has.
pub fn Link.is_news(self, fetch: Fetch) -> Bool {
  if @latest is some(latest) { fetch.at > latest.at } else { true }
}

pub fn Link.record(edit self, fetch: Fetch, context: Context = Context {}) {
  if not @is_news(fetch) { return }
  finding = diagnose(fetch.outcome, @approved_page(), context)
  @strikes.record(finding, fetch.at)
  @latest = fetch
}

// Makes the page as it was last fetched the approved version.
pub fn Link.approve(edit self, editor: Str, now: Moment, force: Bool = false) {
  latest = @latest else fail Refusal.never_fetched
  :page(page) = latest.outcome else fail Refusal.fetch_failed

  // The editor may be looking at a site that has recovered since it was crawled.
  if not force
      and diagnose(latest.outcome, @approved_page())
        is some(:error_page(_) | :blank_page | :for_sale(_)) {
    fail Refusal.placeholder
  }

  @approval = Approval { page, editor, at: now }
  @strikes = Strikes.new()
}

pub type State = condemned | suspect | unfetched | unapproved | sound

pub fn Link.state(self) -> State {
  match @strikes.standing {
    :condemned(_) => :condemned
    :suspect(_) => :suspect
    :sound if @latest is none => :unfetched
    :sound if @approval is none => :unapproved
    :sound => :sound
  }
}
