// One link's approved version, its latest fetch and its strikes.
import json { Json }
import time { Date }
import ./address { Address }
import ./crawl { Fetch }
import ./diagnosis { Context, Problem, diagnose }
import ./page { Page, Spot }
import ./profile { exact_drift }
import ./strikes { Strikes }
import ./vouch { Excuse, Vouch, excuse_for, is_allowed_date }

pub data Approval { page: Page, editor: Text, at: Moment }

// The page that a link has collapsed onto, and how many pages had become it.
pub data Collapse { pages: Int, landing: Address, fingerprint: Text? }

// Which fetch has the last page that the crawler received. If an older ledger has lost that page,
// it's the failed fetch that the ledger ended with.
type PageSource = latest | earlier(Fetch) | nowhere

pub type Link {
  pub readonly approval: Approval? = none,
  pub readonly latest: Fetch? = none,
  pub readonly strikes: Strikes = Strikes.new(),
  pub readonly vouch: Vouch? = none,

  // Kept while fetches fail, since they take its place in `latest` and `strikes`.
  interrupted_collapse: Collapse? = none,

  // While fetches fail, where it counted toward a collapse, even if it had no strike for that.
  held_spot: Spot? = none,

  // Whether it's in doubt, leaving aside its latest fetch. An older ledger doesn't say.
  was_in_doubt: Bool = false,

  page_source: PageSource = :latest,
}
  claim if @vouch is not none { not @strikes.is_condemned() }

pub Link is Json

pub table Refusal | message: Str {
  never_cited     | "it has never been cited"
  never_fetched   | "no crawl has fetched it yet"
  fetch_failed    | "its latest fetch failed"
  placeholder     | "the crawler saw an error page or a parked domain (--force overrules this)"
  in_doubt        | "it's in doubt, as it has been for sale or on another site"
  no_problem      | "it has no problem to excuse"
  other_problem   | `its problem isn't "Blocked" or "Drifted"`
  problem_changed | "its latest fetch didn't find the problem that it's listed for"
  bad_date        | "the date must be 0 to 366 days after the UTC day of its latest fetch"
  no_vouch        | "nobody vouches for it"
}

pub fn Link.new() -> Link { Link {} }

pub fn Link.approved_page(self) -> read Page? { (try @approval).page }

// False for a fetch that has been recorded already, or is older than one that has.
pub fn Link.is_news(self, fetch: Fetch) -> Bool {
  claim result == not (@latest is some(seen) and fetch.at <= seen.at)

  @is_news_at(fetch.at)
}

pub fn Link.is_news_at(self, at: Moment) -> Bool {
  if @latest is some(latest) { at > latest.at } else { true }
}

pub fn Link.last_page(self) -> read Fetch? {
  match @page_source {
    :latest => @latest
    :earlier(fetch) => fetch
    :nowhere => none
  }
}

pub fn Link.is_newer_page(self, fetch: Fetch) -> Bool {
  if @last_page() is some(known) { fetch.received_at() > known.received_at() } else { true }
}

pub spec fn differs_only_in_last_page(was: Link, now: Link) -> Bool {
  identical(now, Link { ..was, page_source: now.page_source })
}

// Whichever the crawler received later: the link's last page or this one.
pub spec fn newer_page(link: Link, fetch: Fetch) -> Fetch? {
  some(known) = link.last_page() else return fetch
  is_newer = (fetch.unchanged_since else fetch.at) > (known.unchanged_since else known.at)
  if is_newer { fetch } else { known }
}

// Remembers a page that came before the latest fetch, since the crawler won't bring it again.
pub fn Link.keep_page(edit self, fetch: Fetch) {
  claim differs_only_in_last_page(old self, self)
  claim identical(@last_page(), newer_page(old self, fetch))

  if @is_newer_page(fetch) { @page_source = :earlier(fetch) }
}

// The collapse that the link was part of when it last brought a real page.
pub fn Link.collapse(self) -> Collapse? {
  if @interrupted_collapse is some(collapse) { return collapse }
  some(:collapsed(pages, landing)) = @strikes.problem() else return none
  fingerprint = if @latest?.outcome is some(:page(seen)) { seen.fingerprint } else { none }
  Collapse { pages, landing, fingerprint }
}

// Where the link is taken to be, for the sake of a collapse, for as long as its fetches fail.
pub fn Link.spot_in_collapse(self) -> Spot? {
  if @held_spot is some(spot) { return spot }
  collapse = try @collapse()
  Spot { landing: collapse.landing, fingerprint: collapse.fingerprint }
}

// Whether the link has no approved version, and has been for sale or on another site. Its recorded
// problem is all that an older ledger has kept of the fetches before the latest.
pub fn Link.is_in_doubt(self, cited: Address) -> Bool {
  if @approval is not none { return false }
  @was_in_doubt
    or (@latest?.outcome is some(:page(seen)) and raises_doubt(seen, cited))
    or @strikes.problem() is some(:for_sale(_) | :other_site(_))
    or (@collapse() is some(collapse) and not collapse.landing.is_on_site_of(cited))
}

// A disguised error page is a failed fetch, so it raises none, wherever it is.
fn raises_doubt(page: Page, cited: Address) -> Bool {
  not page.sale_phrases.is_empty()
    or (page.error_phrases.is_empty() and not page.landing.is_on_site_of(cited))
}

// Whether a fetch puts the link in doubt, which it does whether or not it's the one that's
// recorded.
pub fn Link.is_doubted_for(self, cited: Address, fetch: Fetch) -> Bool {
  claim result == (@approval is none and not @is_in_doubt(cited) and is_sale_or_move(fetch, cited))

  @approval is none
    and fetch.outcome is :page(page)
    and raises_doubt(page, cited)
    and not @is_in_doubt(cited)
}

pub spec fn is_sale_or_move(fetch: Fetch, cited: Address) -> Bool {
  :page(page) = fetch.outcome else return false
  if not page.sale_phrases.is_empty() { return true }
  page.error_phrases.is_empty() and not page.landing.is_on_site_of(cited)
}

pub spec fn doubted(link: Link) -> Link { Link { ..link, was_in_doubt: true, vouch: none } }

// What doubt does to a link that has no new fetch. The page that raised it earns no strike.
pub spec fn has_doubted(was: Link, now: Link) -> Bool {
  identical(now, Link { ..doubted(was), strikes: now.strikes, page_source: now.page_source })
    and if was.vouch is none {
      identical(now.strikes, was.strikes)
    } else {
      has_withdrawn(was, now)
    }
}

// Puts the link in doubt just before it records a new fetch, which no vouch will excuse.
pub fn Link.doubt(edit self) {
  @was_in_doubt = true
  @vouch = none
}

// The same with no new fetch to come, so the vouch is withdrawn from the one that's on record.
pub fn Link.doubt_in_hindsight(edit self) {
  claim has_doubted(old self, self)

  @withdraw_vouch()
  @doubt()
}

// What recording a fetch does to a link.
pub spec fn has_judged(was: Link, now: Link, fetch: Fetch) -> Bool {
  // No fetch counts twice.
  if was.latest is some(latest) and fetch.at <= latest.at {
    return differs_only_in_last_page(was, now)
  }

  excuse = excuse_on(was, fetch)
  identical(now.latest, some(fetch))
    and not (was.strikes.standing is :sound and now.strikes.is_condemned())
    and not (was.strikes.is_condemned() and now.strikes.standing is :suspect(_))
    and (now.strikes.failures == 0 or has_counted_failure(was.strikes, now.strikes))
    and match fetch.outcome {
      :failed(:bad_status(401 | 403 | 429)) if excuse == :blocked => now.strikes.standing is :sound
        or (now.strikes.failures > 0 and now.strikes.problem() is some(:host_down(_)))
      :failed(_) => now.strikes.failures > 0
      :page(page) => match was.approval {
        some(approval) => is_held_to(approval.page, page, excuse, now.strikes)
          and is_compared_with(approval.page, page, excuse, was.strikes, now.strikes)
        none => is_inspected(page, was.strikes, now.strikes)
      }
    }
}

// The kind of problem that's excused in a fetch, if the link has a vouch that runs to its date.
spec fn excuse_on(link: Link, fetch: Fetch) -> Excuse? {
  if link.vouch is some(vouch) and time.date(fetch.at) <= vouch.until { vouch.excuse } else { none }
}

// The least drift that earns a strike.
spec fn drift_limit(excuse: Excuse?) -> Int {
  if excuse == :drift { 90 } else { 50 }
}

spec fn has_counted_failure(was: Strikes, now: Strikes) -> Bool {
  now.failures > 0
    and now.wrong_pages == was.wrong_pages
    and now.is_condemned() == (was.is_condemned() or was.failures > 0)
}

spec fn has_counted_wrong_page(was: Strikes, now: Strikes) -> Bool {
  now.failures == 0
    and now.wrong_pages == was.wrong_pages + 1
    and now.is_condemned() == (was.is_condemned() or was.wrong_pages > 0)
}

// Whatever the earlier crawls saw, a page is held to the approved version. After a disguised
// failure, the drift that's on record is still that of the last real page.
spec fn is_held_to(approved: Page, page: Page, excuse: Excuse?, strikes: Strikes) -> Bool {
  amount = exact_drift(approved.profile, page.profile)
  match strikes.problem() {
    none => amount < drift_limit(excuse)
    some(:drifted(reported)) => reported == amount or strikes.failures > 0
    some(_) => true
  }
}

// Which strike a page earns once there's an approved version. The cited address has no part in it.
spec fn is_compared_with(
  approved: Page,
  page: Page,
  excuse: Excuse?,
  was: Strikes,
  now: Strikes,
) -> Bool {
  amount = exact_drift(approved.profile, page.profile)
  is_blank = page.profile.is_blank()
  if has_new_phrase(page.sale_phrases, approved.sale_phrases) {
    return has_counted_wrong_page(was, now)
  }

  if amount > 10 and has_new_phrase(page.error_phrases, approved.error_phrases) {
    return has_counted_failure(was, now)
  }

  if (is_blank or approved.profile.is_blank() or amount >= 50)
      and not page.landing.is_on_site_of(approved.landing) {
    return has_counted_wrong_page(was, now) and now.problem() == :other_site(page.landing.host)
  }

  if is_blank and not approved.profile.is_blank() { return has_counted_failure(was, now) }
  if amount >= drift_limit(excuse) {
    return has_counted_wrong_page(was, now)
      and now.problem() is some(:drifted(_) | :collapsed(_, _))
  }

  if is_blank and page.landing.is_home_page() and not approved.landing.is_home_page() {
    return has_counted_wrong_page(was, now)
      and now.problem() is some(:other_site(_) | :collapsed(_, _))
  }

  now.standing is :sound
    or ((is_blank or amount > 10)
      and has_counted_wrong_page(was, now)
      and now.problem() is some(:collapsed(_, _)))
}

// Which strike a page earns before there's an approved version. `is_held_to_site` covers a move,
// and `tracks_doubt` a link that's in doubt.
spec fn is_inspected(page: Page, was: Strikes, now: Strikes) -> Bool {
  if not page.sale_phrases.is_empty() { return has_counted_wrong_page(was, now) }
  if not page.error_phrases.is_empty() { return has_counted_failure(was, now) }
  now.standing is :sound
    or (has_counted_wrong_page(was, now)
      and now.problem() is some(:collapsed(_, _) | :other_site(_) | :perhaps_sold))
}

spec fn has_new_phrase(phrases: [Text], approved: [Text]) -> Bool {
  any phrase in phrases { not approved.has(phrase) }
}

// A page that's just as it was approved is sound, whatever has become of the other links.
pub spec fn is_sound_if_unchanged(was: Link, now: Link, fetch: Fetch) -> Bool {
  if brings_approved_page(was, fetch) { now.strikes.standing is :sound }
}

pub spec fn brings_approved_page(link: Link, fetch: Fetch) -> Bool {
  :page(page) = fetch.outcome else return false
  some(approval) = link.approval else return false

  // Page.of gives no other kind of page.
  is_well_formed = (page.fingerprint is none) == page.profile.is_blank()
  is_well_formed and page == approval.page and link.is_news(fetch)
}

// Until it has an approved version, a link is held to the site that it's cited at.
pub spec fn is_held_to_site(cited: Address, was: Link, now: Link, fetch: Fetch) -> Bool {
  :page(page) = fetch.outcome else return true
  if was.approval is not none or not was.is_news(fetch) { return true }

  // A disguised error page is a failed fetch, wherever it is.
  if now.strikes.failures > 0 { return not page.error_phrases.is_empty() }
  if page.landing.is_on_site_of(cited) { return now.strikes.problem() is not some(:other_site(_)) }
  has_counted_wrong_page(was.strikes, now.strikes)
}

// Doubt begins with a wrong page that's for sale or on another site, and no fetch ends it. A link
// in doubt earns a strike from every fetch, and no other link is found to be perhaps sold.
pub spec fn tracks_doubt(cited: Address, was: Link, now: Link, fetch: Fetch) -> Bool {
  if not was.is_news(fetch) { return true }
  if was.is_in_doubt(cited) {
    return now.is_in_doubt(cited) and now.strikes.standing is not :sound
  }

  is_raised = was.approval is none
    and has_counted_wrong_page(was.strikes, now.strikes)
    and fetch.outcome is :page(page)
    and (not page.sale_phrases.is_empty() or not page.landing.is_on_site_of(cited))
  now.is_in_doubt(cited) == is_raised
    and (now.strikes.failures > 0 or now.strikes.problem() is not some(:perhaps_sold))
}

// A fetch never changes a vouch, but to end it. It does that exactly when it's too late, earns a
// strike for a wrong page or condemns the link.
pub spec fn tracks_vouch(was: Link, now: Link, fetch: Fetch) -> Bool {
  if not was.is_news(fetch) { return true }
  is_kept = excuse_on(was, fetch) is not none
    and (now.strikes.standing is :sound or now.strikes.failures > 0)
    and not now.strikes.is_condemned()
  if is_kept { now.vouch == was.vouch } else { now.vouch is none }
}

// A link as it is after a page that earns no strike.
pub spec fn cleared_by(link: Link, fetch: Fetch) -> Link {
  vouch = if excuse_on(link, fetch) is none { none } else { link.vouch }
  Link { approval: link.approval, latest: fetch, vouch }
}

pub fn Link.record(edit self, fetch: Fetch, context: Context = Context {}) {
  claim identical(@approval, old @approval)
  claim if not (old self).is_news(fetch) { identical(self, old self) }
  claim has_judged(old self, self, fetch)
  claim tracks_vouch(old self, self, fetch)
  claim every cited: Address {
    if fetch.outcome is :page(page)
        and context.has_left_cited_site == not page.landing.is_on_site_of(cited) {
      is_held_to_site(cited, old self, self, fetch)
    }
  }

  claim every cited: Address {
    if context.is_in_doubt == (old self).is_in_doubt(cited)
        and (old @vouch is none or not context.is_in_doubt)
        and (if fetch.outcome is :page(page) {
          context.has_left_cited_site == not page.landing.is_on_site_of(cited)
        }) {
      tracks_doubt(cited, old self, self, fetch)
    }
  }

  claim if fetch.outcome is :page(page)
      and (page.fingerprint is not none or context.collapsed_pages is none) {
    is_sound_if_unchanged(old self, self, fetch)
  }

  // No problem goes without a strike, unless it's the kind that was vouched for, and is in time.
  claim if (old self).is_news(fetch)
      and diagnose(fetch.outcome, (old self).approved_page(), context) is some(found) {
    (@strikes.standing is :sound)
      == (excuse_on(old self, fetch) is some(excuse) and kind_of(found) == excuse)
  }

  claim if @strikes.failures > 0 or fetch.outcome is :failed(_) {
    @collapse() == (old self).collapse()
  }

  claim if (old self).is_news(fetch)
      and fetch.outcome is :page(_)
      and @strikes.standing is :sound
      and not context.is_in_doubt {
    identical(self, cleared_by(old self, fetch))
  }

  // A failure never costs a link its last page.
  claim if (old self).is_news(fetch) and fetch.outcome is :page(_) {
    identical(@last_page(), some(fetch))
  } else {
    identical(@last_page(), (old self).last_page())
  }

  if not @is_news(fetch) { return }
  finding = diagnose(fetch.outcome, @approved_page(), context)
  has_failed = finding is some(problem) and problem.is_failed_fetch()
  @interrupted_collapse = if has_failed { @collapse() } else { none }
  @held_spot = if has_failed { context.held_spot } else { none }
  @was_in_doubt = context.is_in_doubt
  @page_source = match fetch.outcome {
    :page(_) => :latest
    :failed(_) => if @last_page() is some(known) { :earlier(known) } else { :nowhere }
  }

  @latest = fetch

  if @vouch is some(vouch) and vouch.has_expired(fetch.at) { @vouch = none }
  strike = if finding is some(problem) and @is_excused(problem) { none } else { finding }
  @strikes.record(strike, fetch.at)
  is_wrong_page = strike is not none and not has_failed
  if is_wrong_page or @strikes.is_condemned() { @vouch = none }
}

// Whether a new fetch would earn no strike, if it were recorded.
pub fn Link.would_pass(self, fetch: Fetch, context: Context) -> Bool {
  problem = diagnose(fetch.outcome, @approved_page(), context) else return true
  @vouch is some(vouch) and not vouch.has_expired(fetch.at) and vouch.excuses(problem)
}

pub spec fn without_strikes(link: Link) -> Link {
  Link { ..link, strikes: Strikes.new(), interrupted_collapse: none }
}

// What such a fetch does, if a later line of its crawl is about to be recorded instead.
pub fn Link.clear_strikes(edit self) {
  @strikes = Strikes.new()
  @interrupted_collapse = none
}

// Once a page has earned no strike, a 304 clears any failures since, so the next condemns nothing.
// That leaves out a page that a vouch was excusing, or that's since been found to have collapsed.
pub fn a_304_parts_failures(
  take link: Link,
  good: Fetch,
  failures: [Fetch; 3],
  at: Moment,
  context: Context,
) -> Bool {
  require link.is_news(good) and diagnose(good.outcome, link.approved_page(), context) is none
  require every failure in failures { failure.outcome is :failed(_) }
  require good.at < failures[0].at < failures[1].at < at
  claim result

  link.record(good, context)
  link.record(failures[0], context)
  link.record(failures[1], context)
  page = link.last_page() else return false
  link.record(page.repeated_at(at), context)
  if link.strikes.standing is not :sound { return false }
  link.record(failures[2], context)
  not link.strikes.is_condemned()
}

fn Link.is_excused(self, problem: Problem) -> Bool {
  @vouch is some(vouch) and vouch.excuses(problem)
}

// What approving a link does to it.
pub spec fn has_approved(was: Link, now: Link) -> Bool {
  identical(now.latest, was.latest)
    and now.vouch == was.vouch
    and was.latest?.outcome is some(:page(seen))
    and now.approval is some(approval)
    and identical(approval.page, seen)
    and now.strikes.standing is :sound
}

// Whether `approve --new` may take a link: it has no version, no strike, no vouch, no doubt, and a
// page on its own site.
pub spec fn awaits_first_approval(cited: Address, link: Link) -> Bool {
  link.approval is none
    and link.strikes.standing is :sound
    and link.vouch is none
    and not link.is_in_doubt(cited)
    and link.latest?.outcome is some(:page(seen))
    and seen.landing.is_on_site_of(cited)
}

spec fn is_ordinary(page: Page) -> Bool {
  page.error_phrases.is_empty() and page.sale_phrases.is_empty() and not page.profile.is_blank()
}

// Makes the page as it was last fetched the approved version.
pub fn Link.approve(edit self, editor: Str, now: Moment, force: Bool = false) {
  claim if fails { identical(self, old self) }
  claim if succeeds { has_approved(old self, self) }

  // An ordinary page can always be approved, and so can any page by force.
  claim if old @latest?.outcome is some(:page(seen)) and (force or is_ordinary(seen)) { succeeds }

  latest = @latest else fail Refusal.never_fetched
  :page(page) = latest.outcome else fail Refusal.fetch_failed

  // The editor may be looking at a site that has recovered since it was crawled.
  if not force
      and diagnose(latest.outcome, @approved_page())
        is some(:error_page(_) | :blank_page | :for_sale(_)) {
    fail Refusal.placeholder
  }

  @approval = Approval { page, editor, at: now }
  @strikes = Strikes.new()
  @interrupted_collapse = none
  @held_spot = none
  @was_in_doubt = false
}

spec fn kind_of(problem: Problem) -> Excuse? {
  if problem is :dead(:bad_status(401 | 403 | 429)) { return :blocked }
  if problem is :drifted(amount) and amount <= 89 { :drift } else { none }
}

// What a new vouch would excuse: the listed problem if the latest fetch found it, or with no
// strike, what the last vouch did. A page that's listed earned the latest strike if no failure has.
spec fn excuse_due(link: Link) -> Excuse? {
  some(problem) = link.strikes.problem() else return link.vouch?.excuse
  is_current = if problem.is_failed_fetch() {
    link.latest?.outcome is some(:failed(:bad_status(401 | 403 | 429)))
  } else {
    link.strikes.failures == 0
  }

  if is_current { kind_of(problem) } else { none }
}

spec fn may_vouch(cited: Address, link: Link, until: Date) -> Bool {
  not link.is_in_doubt(cited)
    and excuse_due(link) is not none
    and link.latest is some(fetch)
    and 0 <= time.days_between(time.date(fetch.at), until) <= 366
}

// A vouch, given or withdrawn, has no bearing on any of these.
spec fn keeps_history(was: Link, now: Link) -> Bool {
  identical(now.approval, was.approval)
    and identical(now.latest, was.latest)
    and now.collapse() == was.collapse()
}

// What vouching for a link does to it.
pub spec fn has_vouched(cited: Address, was: Link, now: Link, editor: Str, until: Date) -> Bool {
  may_vouch(cited, was, until)
    and keeps_history(was, now)
    and now.strikes.standing is :sound
    and now.vouch is some(vouch)
    and excuse_due(was) == vouch.excuse
    and vouch.editor == editor
    and vouch.until == until
}

// Clears the link's strikes, and excuses its kind of problem until a date. A collapse that the
// problem interrupted is still remembered.
pub fn Link.vouch_for(edit self, cited: Address, editor: Str, until: Date) {
  claim succeeds == may_vouch(cited, old self, until)
  claim if fails { identical(self, old self) }
  claim if succeeds {
    has_vouched(cited, old self, self, editor, until) and not @is_in_doubt(cited)
  }

  if @is_in_doubt(cited) { fail Refusal.in_doubt }
  latest = @latest else fail Refusal.never_fetched
  excuse = @excuse_needed(latest)
  if not is_allowed_date(until, latest.at) { fail Refusal.bad_date }

  @strikes = Strikes.new()
  @vouch = Vouch { excuse, editor, until }
}

// The kind of the link's listed problem or, if it has none, of the vouch that's being renewed.
fn Link.excuse_needed(self, latest: Fetch) -> Excuse {
  problem = @strikes.problem() else return @vouch?.excuse else fail Refusal.no_problem
  excuse = excuse_for(problem) else fail Refusal.other_problem

  // One failed fetch doesn't replace the problem that a link was condemned for.
  is_current = match excuse {
    :blocked => latest.outcome is :failed(failure) and failure.is_block()
    :drift => @strikes.failures == 0
  }

  if not is_current { fail Refusal.problem_changed }
  excuse
}

// What withdrawing its vouch does to a link.
pub spec fn has_withdrawn(was: Link, now: Link) -> Bool {
  some(vouch) = was.vouch else return false
  now.vouch is none
    and keeps_history(was, now)
    and if was.strikes.standing is :sound
        and was.latest is some(fetch)
        and diagnose(fetch.outcome, was.approved_page()) is some(problem)
        and kind_of(problem) == vouch.excuse {
          now.strikes.standing == :suspect(problem)
            and now.strikes.failures + now.strikes.wrong_pages == 1
        } else {
          identical(now.strikes, was.strikes)
        }
}

// Ends the link's vouch. If that was excusing the latest fetch, the fetch now earns its strike.
pub fn Link.unvouch(edit self) {
  claim succeeds == (old @vouch is not none)
  claim if fails { identical(self, old self) }
  claim if succeeds { has_withdrawn(old self, self) }

  if @vouch is none { fail Refusal.no_vouch }
  @withdraw_vouch()
}

fn Link.withdraw_vouch(edit self) {
  // A page that has been approved since it was fetched has no problem any more.
  if @strikes.standing is :sound
      and @latest is some(latest)
      and diagnose(latest.outcome, @approved_page()) is some(problem)
      and @is_excused(problem) {
    @strikes.record(problem, latest.at)
  }

  @vouch = none
}

pub type State = condemned | suspect | unfetched | unapproved | vouched | sound

pub fn Link.state(self) -> State {
  claim (result is :condemned) == @strikes.is_condemned()
  claim (result is :condemned | :suspect) == (@strikes.standing is not :sound)
  claim if result is :sound { @approval is not none }
  claim (result is :vouched) == (@vouch is not none and @strikes.standing is :sound)

  match @strikes.standing {
    :condemned(_) => :condemned
    :suspect(_) => :suspect
    :sound if @vouch is not none => :vouched
    :sound if @latest is none => :unfetched
    :sound if @approval is none => :unapproved
    :sound => :sound
  }
}
