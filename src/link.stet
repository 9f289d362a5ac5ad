// One link's approved version, its latest fetch and its strikes.
part remembered_collapse, older/link, specs/link, proofs/link

import json { Json }
import time { Date }
import ./address { Address }
import ./crawl { Fetch }
import ./diagnosis { Context, Problem, diagnose }
import ./page { Page, Spot }
import ./strikes { Strikes }
import ./vouch { Excuse, Vouch, excuse_for, is_allowed_date }

pub data Approval { page: Page, editor: Text, at: Moment }

// Which fetch has the last page that the crawler received, if it has received any.
type PageSource = latest | earlier(Fetch) | nowhere

pub type Link {
  pub readonly approval: Approval? = none,
  pub readonly latest: Fetch? = none,
  pub readonly strikes: Strikes = Strikes.new(),
  pub readonly vouch: Vouch? = none,

  // These two belong to remembered_collapse.stet.
  interrupted_collapse: Collapse? = none,
  held_spot: Spot? = none,

  is_marked_in_doubt: Bool = false,
  page_source: PageSource = :latest,
}
  claim if @vouch is not none { not @strikes.is_condemned() }

pub Link is Json { is_marked_in_doubt as "was_in_doubt" }

pub table Refusal | message: Str {
  never_cited     | "it has never been cited"
  never_fetched   | "no crawl has fetched it yet"
  fetch_failed    | "its latest fetch failed"
  placeholder     | "the crawler saw an error page or a parked domain (--force overrules this)"
  in_doubt        | "it's in doubt, as it has been for sale or on another site"
  no_problem      | "it has no problem to excuse"
  other_problem   | `its problem isn't "Blocked" or "Drifted"`
  problem_changed | "its latest fetch didn't find the problem that it's listed for"
  bad_date        | "the date must be 0 to 366 days after the UTC day of its latest fetch"
  no_vouch        | "nobody vouches for it"
}

pub fn Link.new() -> Link { Link {} }

pub fn Link.approved_page(self) -> read Page? { (try @approval).page }

// False for a fetch that has been recorded already, or is older than one that has.
pub fn Link.is_news(self, fetch: Fetch) -> Bool {
  claim result == not (@latest is some(seen) and fetch.at <= seen.at)

  @is_news_at(fetch.at)
}

pub fn Link.is_news_at(self, at: Moment) -> Bool {
  if @latest is some(latest) { at > latest.at } else { true }
}

fn Link.source_fetch(self) -> read Fetch? {
  match @page_source {
    :latest => @latest
    :earlier(fetch) => fetch
    :nowhere => none
  }
}

// The fetch whose page a 304 would stand for.
pub fn Link.last_page(self) -> read Fetch? {
  claim if @source_fetch()?.outcome is some(:page(_)) {
    identical(result, @source_fetch())
  } else {
    result is none
  }

  if @page_lost_at() is none { @source_fetch() } else { none }
}

pub fn Link.is_newer_page(self, fetch: Fetch) -> Bool {
  if @last_page() is some(known) { return fetch.received_at() > known.received_at() }
  not @may_predate_lost_page(fetch)
}

// Remembers a page that came before the latest fetch, since the crawler won't bring it again.
pub fn Link.keep_page(edit self, fetch: Fetch) {
  claim differs_only_in_last_page(old self, self)
  claim identical(@source_fetch(), newer_page(old self, fetch))

  if @is_newer_page(fetch) { @page_source = :earlier(fetch) }
}

// Whether the link has no approved version, and has been for sale or on another site.
pub fn Link.is_in_doubt(self, cited: Address) -> Bool {
  @approval is none and (@is_marked_in_doubt or @has_older_doubt(cited))
}

// A disguised error page is a failed fetch, so it raises none, wherever it is.
fn raises_doubt(page: Page, cited: Address) -> Bool {
  not page.sale_phrases.is_empty()
    or (page.error_phrases.is_empty() and not page.landing.is_on_site_of(cited))
}

// Whether a fetch puts the link in doubt, which it does whether or not it's the one that's
// recorded.
pub fn Link.is_doubted_for(self, cited: Address, fetch: Fetch) -> Bool {
  claim result == (@approval is none and not @is_in_doubt(cited) and is_sale_or_move(fetch, cited))

  @approval is none
    and fetch.outcome is :page(page)
    and raises_doubt(page, cited)
    and not @is_in_doubt(cited)
}

// Puts the link in doubt just before it records a new fetch, which no vouch will excuse.
pub fn Link.doubt(edit self) {
  @is_marked_in_doubt = true
  @vouch = none
}

// The same with no new fetch to come, so the vouch is withdrawn from the one that's on record.
pub fn Link.doubt_in_hindsight(edit self) {
  claim has_doubted_in_hindsight(old self, self)

  @withdraw_vouch()
  @doubt()
}

// What's wrong with a fetch, if anything, and whether that earns a strike.
pub type Verdict = sound | excused(Problem) | strike(Problem)

// Judges a new fetch without recording it.
pub fn Link.verdict_on(self, fetch: Fetch, context: Context) -> Verdict {
  problem = diagnose(fetch.outcome, @approved_page(), context) else return :sound
  is_excused = @vouch is some(vouch) and not vouch.has_expired(fetch.at) and vouch.excuses(problem)
  if is_excused { :excused(problem) } else { :strike(problem) }
}

// If the fetch failed, `held_spot` is where the link goes on counting toward a collapse.
pub fn Link.record(
  edit self,
  fetch: Fetch,
  context: Context = Context {},
  held_spot: Spot? = none,
) {
  claim identical(@approval, old @approval)
  claim if not (old self).is_news(fetch) { identical(self, old self) }
  claim gets_due_strike(old self, self, fetch)
  claim tracks_vouch(old self, self, fetch)
  claim tracks_last_page(old self, self, fetch)
  claim every cited: Address {
    if is_right_about_site(context, cited, fetch) { is_held_to_site(cited, old self, self, fetch) }
  }

  claim every cited: Address {
    if is_right_about_site(context, cited, fetch)
        and is_right_about_doubt(context, cited, old self) {
      tracks_doubt(cited, old self, self, fetch)
    }
  }

  claim if not has_wordless_collapse(context, fetch) {
    is_sound_if_unchanged(old self, self, fetch)
  }

  claim strikes_unless_excused(old self, self, fetch, context)
  claim if @strikes.failures > 0 or fetch.outcome is :failed(_) {
    @collapse() == (old self).collapse()
  }

  claim if not context.is_in_doubt { is_cleared_if_sound(old self, self, fetch) }

  if not @is_news(fetch) { return }
  verdict = @verdict_on(fetch, context)
  has_failed = verdict is :excused(problem) | :strike(problem) and problem.is_failed_fetch()
  if has_failed { @hold_collapse(held_spot) } else { @forget_collapse() }

  // This fetch may replace all that shows an older ledger's doubt, so that's marked now.
  @is_marked_in_doubt = context.is_in_doubt
  @page_source = match fetch.outcome {
    :page(_) => :latest
    :failed(_) => if @source_fetch() is some(known) { :earlier(known) } else { :nowhere }
  }

  @latest = fetch
  @strikes.record(if verdict is :strike(problem) { some(problem) } else { none }, fetch.at)

  is_too_late = @vouch is some(vouch) and vouch.has_expired(fetch.at)
  is_wrong_page = verdict is :strike(_) and not has_failed
  if is_too_late or is_wrong_page or @strikes.is_condemned() { @vouch = none }
}

// Wipes out the case against the link, for an approval or for a good answer that a later line of
// its crawl follows. If that line is a failure, the survey still says where the link is to be held.
pub fn Link.clear_strikes(edit self) {
  @strikes = Strikes.new()
  @forget_collapse()
}

// Makes the page as it was last fetched the approved version.
pub fn Link.approve(edit self, editor: Str, now: Moment, force: Bool = false) {
  claim if fails { identical(self, old self) }
  claim if succeeds { has_approved(old self, self) }

  // An ordinary page can always be approved, and so can any page by force.
  claim if old @latest?.outcome is some(:page(seen)) and (force or is_ordinary(seen)) { succeeds }

  latest = @latest else fail Refusal.never_fetched
  :page(page) = latest.outcome else fail Refusal.fetch_failed

  // The editor may be looking at a site that has recovered since it was crawled.
  if not force
      and diagnose(latest.outcome, @approved_page())
        is some(:error_page(_) | :blank_page | :for_sale(_)) {
    fail Refusal.placeholder
  }

  @approval = Approval { page, editor, at: now }
  @clear_strikes()
  @is_marked_in_doubt = false
}

// Clears the link's strikes, and excuses its kind of problem until a date. A collapse that the
// problem interrupted is still remembered.
pub fn Link.vouch_for(edit self, cited: Address, editor: Str, until: Date) {
  claim succeeds == may_vouch(cited, old self, until)
  claim if fails { identical(self, old self) }
  claim if succeeds {
    has_vouched(cited, old self, self, editor, until) and not @is_in_doubt(cited)
  }

  if @is_in_doubt(cited) { fail Refusal.in_doubt }
  latest = @latest else fail Refusal.never_fetched
  excuse = @excuse_needed(latest)
  if not is_allowed_date(until, latest.at) { fail Refusal.bad_date }

  @strikes = Strikes.new()
  @vouch = Vouch { excuse, editor, until }
}

// The kind of the link's listed problem or, if it has none, of the vouch that's being renewed.
fn Link.excuse_needed(self, latest: Fetch) -> Excuse {
  problem = @strikes.problem() else return @vouch?.excuse else fail Refusal.no_problem
  excuse = excuse_for(problem) else fail Refusal.other_problem

  // One failed fetch doesn't replace the problem that a link was condemned for.
  is_current = match excuse {
    :blocked => latest.outcome is :failed(failure) and failure.is_block()
    :drift => @strikes.failures == 0
  }

  if not is_current { fail Refusal.problem_changed }
  excuse
}

// Ends the link's vouch. If that was excusing the latest fetch, the fetch now earns its strike.
pub fn Link.unvouch(edit self) {
  claim succeeds == (old @vouch is not none)
  claim if fails { identical(self, old self) }
  claim if succeeds { has_withdrawn(old self, self) }

  if @vouch is none { fail Refusal.no_vouch }
  @withdraw_vouch()
}

fn Link.withdraw_vouch(edit self) {
  // A page that has been approved since it was fetched has no problem any more.
  if @strikes.standing is :sound
      and @latest is some(latest)
      and diagnose(latest.outcome, @approved_page()) is some(problem)
      and @vouch is some(vouch)
      and vouch.excuses(problem) {
    @strikes.record(problem, latest.at)
  }

  @vouch = none
}

pub type State = condemned | suspect | unfetched | unapproved | vouched | sound

pub fn Link.state(self) -> State {
  claim (result is :condemned) == @strikes.is_condemned()
  claim (result is :condemned | :suspect) == (@strikes.standing is not :sound)
  claim if result is :sound { @approval is not none }
  claim (result is :vouched) == (@vouch is not none and @strikes.standing is :sound)

  match @strikes.standing {
    :condemned(_) => :condemned
    :suspect(_) => :suspect
    :sound if @vouch is not none => :vouched
    :sound if @latest is none => :unfetched
    :sound if @approval is none => :unapproved
    :sound => :sound
  }
}
