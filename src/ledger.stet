// All that's remembered between runs.
import json { Json }
import time { Date }
import ./address { Address }
import ./citations { Audience }
import ./crawl { Crawl, Fetch }
import ./link {
  Link, Refusal, State, awaits_first_approval, brings_approved_page, cleared_by,
  differs_only_in_last_page, doubted, has_approved, has_doubted, has_judged, has_vouched,
  has_withdrawn, is_held_to_site, is_sale_or_move, is_sound_if_unchanged, tracks_doubt,
  tracks_vouch, without_strikes,
}
import ./survey { Survey }

pub type Ledger {
  pub readonly cited: Map<Address, Audience> = Map(),

  // Every link that has ever been cited, so that an incomplete list can't cost an approval.
  pub readonly links: Map<Address, Link> = Map(),
}
  claim every address, _ in @cited { @links.has(address) }
  claim every address, link in @links { link.vouch is none or not link.is_in_doubt(address) }
  claim every method except [approve] { keeps_approvals(old self, self) }
  claim every method except [vouch_for] { adds_no_vouch(old self, self) }

pub spec fn keeps_approvals(was: Ledger, now: Ledger) -> Bool {
  every address, link in was.links {
    now.links.get(address) is some(kept) and identical(kept.approval, link.approval)
  }
}

// Each named link has been approved. Any other is as it was, or is cited and has been given its
// first version.
pub spec fn approves_only(was: Ledger, now: Ledger, named: [Address]) -> Bool {
  every address, link in was.links {
    now.links.get(address) is some(kept)
      and if named.has(address) {
        has_approved(link, kept)
      } else {
        identical(kept, link)
          or (named.is_empty()
            and was.cited.has(address)
            and awaits_first_approval(address, link)
            and has_approved(link, kept))
      }
  }
}

// No link is condemned without an earlier strike and a new fetch, and none is let off unless it has
// brought a new page or is one of those that the editor named.
pub spec fn is_fair(was: Ledger, now: Ledger, named: [Address]) -> Bool {
  every address, link in was.links {
    now.links.get(address) is some(kept) and has_cause(link, kept, named.has(address))
  }
}

// The same for a crawl, where a new page or 304 may let a link off whatever follows it.
pub spec fn is_fair_after(was: Ledger, now: Ledger, crawl: Crawl) -> Bool {
  every address, link in was.links {
    now.links.get(address) is some(kept) and has_cause_in(crawl, address, link, kept)
  }
}

spec fn has_cause_in(crawl: Crawl, address: Address, was: Link, now: Link) -> Bool {
  has_cause(was, now, false) or (has_passed(crawl, address, was) and not now.strikes.is_condemned())
}

spec fn has_cause(was: Link, now: Link, is_named: Bool) -> Bool {
  if was.strikes.is_condemned() == now.strikes.is_condemned() { return true }
  is_fetched = now.latest is some(fetch) and was.is_news(fetch)
  if now.strikes.is_condemned() { return is_fetched and was.strikes.standing is :suspect(_) }
  now.strikes.standing is :sound
    and (is_named or (is_fetched and now.latest?.outcome is some(:page(_))))
}

// Unless the editor named it, a link that's in doubt stays so. It gains no approved version, and
// has a strike if anything but its last page has changed.
pub spec fn keeps_doubts(was: Ledger, now: Ledger, named: [Address]) -> Bool {
  every address, link in was.links {
    if link.is_in_doubt(address) and not named.has(address) {
      now.links.get(address) is some(kept) and stays_in_doubt(address, link, kept)
    }
  }
}

spec fn stays_in_doubt(address: Address, was: Link, now: Link) -> Bool {
  now.is_in_doubt(address)
    and now.approval is none
    and (differs_only_in_last_page(was, now) or now.strikes.standing is not :sound)
}

// Every vouch is just as it was, so none has begun or been lengthened.
pub spec fn adds_no_vouch(was: Ledger, now: Ledger) -> Bool {
  every address, link in now.links {
    link.vouch is none or link.vouch == was.links.get(address)?.vouch
  }
}

// Each named link has been vouched for, and any other is as it was.
pub spec fn vouches_only(
  was: Ledger,
  now: Ledger,
  named: [Address],
  editor: Str,
  until: Date,
) -> Bool {
  identical(now.cited, was.cited) and every address, link in was.links {
    now.links.get(address) is some(kept)
      and if named.has(address) {
        has_vouched(address, link, kept, editor, until)
      } else {
        identical(kept, link)
      }
  }
}

// Each named link has had its vouch withdrawn, and any other is as it was.
pub spec fn withdraws_only(was: Ledger, now: Ledger, named: [Address]) -> Bool {
  identical(now.cited, was.cited) and every address, link in was.links {
    now.links.get(address) is some(kept)
      and if named.has(address) { has_withdrawn(link, kept) } else { identical(kept, link) }
  }
}

pub Ledger is Json { is_saved = true }

pub fn Ledger.new() -> Ledger { Ledger {} }

spec fn has_recovered(address: Address, was: Link, now: Link) -> Bool {
  is_doubted = was.last_page() is some(page) and was.is_doubted_for(address, page)
  if is_doubted { has_doubted(was, now) } else { identical(now, was) }
}

// An older ledger may have kept a sale or a move as a link's last page, and raised no doubt.
pub fn Ledger.recover_doubts(edit self) {
  claim identical(@cited, old @cited)
  claim every address, was in old @links {
    @links.get(address) is some(now) and has_recovered(address, was, now)
  }

  for address, edit link in @links {
    if link.last_page() is some(page) and link.is_doubted_for(address, page) {
      link.doubt_in_hindsight()
    }
  }
}

// No link has changed, and any that's new has no version, fetch, strike or doubt.
pub spec fn keeps_links(was: Ledger, now: Ledger) -> Bool {
  (every address, _ in was.links { now.links.has(address) }) and every address, link in now.links {
    match was.links.get(address) {
      some(earlier) => identical(link, earlier)
      none => link.approval is none and link.state() is :unfetched and not link.is_in_doubt(address)
    }
  }
}

// Replaces the list of citations.
pub fn Ledger.cite(edit self, take audiences: Map<Address, Audience>) {
  claim identical(@cited, old audiences)
  claim keeps_links(old self, self)

  for address, _ in audiences {
    if not @links.has(address) { @links[address] = Link() }
  }

  @cited = audiences
}

// A link that's missing from a crawl is left exactly as it was.
spec fn has_taken_in(crawl: Crawl, address: Address, was: Link, now: Link) -> Bool {
  opaque
  some(fetch) = crawl.fetches.get(address) else return identical(now, was)

  // Any of the crawl's pages may raise doubt, whether or not it's the latest, or is new.
  is_doubted =
    was.approval is none and not was.is_in_doubt(address) and has_sale_or_move(crawl, address)
  if now.is_in_doubt(address) != (was.is_in_doubt(address) or is_doubted) { return false }
  if not was.is_news(fetch) {
    return if is_doubted { has_doubted(was, now) } else { differs_only_in_last_page(was, now) }
  }

  // Only the latest fetch can earn a strike, and only a good answer before it can clear any first.
  start = if is_doubted { doubted(was) } else { was }
  (has_taken_fetch(address, start, now, fetch) and not confirms_approved_page(crawl, address, was))
    or (has_passed(crawl, address, was)
      and has_taken_fetch(address, without_strikes(start), now, fetch)
      and not now.strikes.is_condemned())
}

spec fn has_sale_or_move(crawl: Crawl, address: Address) -> Bool {
  (crawl.fetches.get(address) is some(latest) and is_sale_or_move(latest, address))
    or any page in crawl.pages_before_latest(address) { is_sale_or_move(page, address) }
}

// Whether the rules allow a new page or 304 before the crawl's latest fetch to be judged sound.
spec fn has_passed(crawl: Crawl, address: Address, link: Link) -> Bool {
  (crawl.earlier_304s.get(address) is some(unchanged) and may_pass(address, link, unchanged))
    or any page in crawl.pages_before_latest(address) { may_pass(address, link, page) }
}

spec fn may_pass(address: Address, link: Link, answer: Fetch) -> Bool {
  opaque
  link.is_news(answer) and has_taken_fetch(address, link, cleared_by(link, answer), answer)
}

// Whether one of them shows that the link is just as it was approved, which has to clear it.
spec fn confirms_approved_page(crawl: Crawl, address: Address, link: Link) -> Bool {
  (crawl.earlier_304s.get(address) is some(unchanged) and brings_approved_page(link, unchanged))
    or any page in crawl.pages_before_latest(address) { brings_approved_page(link, page) }
}

spec fn has_taken_fetch(address: Address, was: Link, now: Link, fetch: Fetch) -> Bool {
  opaque
  has_judged(was, now, fetch)
    and is_held_to_site(address, was, now, fetch)
    and is_sound_if_unchanged(was, now, fetch)
    and tracks_doubt(address, was, now, fetch)
    and tracks_vouch(was, now, fetch)
}

// The ledger's rules, for one link.
spec fn keeps_rules(crawl: Crawl, address: Address, was: Link, now: Link) -> Bool {
  identical(now.approval, was.approval)
    and (now.vouch is none or (now.vouch == was.vouch and not now.is_in_doubt(address)))
    and has_cause_in(crawl, address, was, now)
    and (not was.is_in_doubt(address) or stays_in_doubt(address, was, now))
}

pub spec fn has_recorded(was: Ledger, now: Ledger, crawl: Crawl) -> Bool {
  identical(now.cited, was.cited) and every address, link in was.links {
    now.links.get(address) is some(kept) and has_taken_in(crawl, address, link, kept)
  }
}

// Records each fetch of a link that the ledger has, and returns how many were new.
pub fn Ledger.record(edit self, crawl: Crawl) -> Int {
  claim has_recorded(old self, self, crawl)
  claim is_fair_after(old self, self, crawl)
  claim keeps_doubts(old self, self, [])

  survey = Survey.of(@links, crawl)
  var recorded = 0
  for address, edit link in @links {
    invariant every other, was in old @links {
      @links.get(other) is some(now)
        and if _rest.has(other) {
          identical(now, was)
        } else {
          has_taken_in(crawl, other, was, now) and keeps_rules(crawl, other, was, now)
        }
    }

    if take_in(edit link, address, crawl, survey) { recorded += 1 }
  }

  recorded
}

// Returns whether the crawl has a new fetch of the link.
fn take_in(edit link: Link, address: Address, crawl: Crawl, survey: Survey) -> Bool {
  proved require link.vouch is none or not link.is_in_doubt(address)
  claim has_taken_in(crawl, address, old link, link)
  claim keeps_rules(crawl, address, old link, link)

  fetch = crawl.fetches.get(address) else return false
  is_news = link.is_news(fetch)
  doubted_at = first_doubt(link, address, crawl)
  if is_news {
    if has_good_answer(link, address, crawl, survey, doubted_at) { link.clear_strikes() }
    if doubted_at is not none { link.doubt() }
    judge(edit link, address, fetch, survey)
  } else if doubted_at is not none {
    link.doubt_in_hindsight()
  }

  spec judged = link
  if crawl.last_page(address) is some(page) { link.keep_page(page) }
  proof last_page_is_ignored(address, judged, link, fetch)
  is_news
}

// When the crawl first brought a page that puts the link in doubt.
fn first_doubt(link: Link, address: Address, crawl: Crawl) -> Moment? {
  claim (result is not none)
    == (link.approval is none
      and not link.is_in_doubt(address)
      and has_sale_or_move(crawl, address))

  times = crawl.pages_before_latest(address).filter_map(page => {
    if link.is_doubted_for(address, page) { some(page.at) } else { none }
  })

  if times.min() is some(first) { return first }
  latest = try crawl.fetches.get(address)
  if link.is_doubted_for(address, latest) { latest.at } else { none }
}

// Whether a new page or 304 before the crawl's latest fetch would earn no strike. None is good that
// comes after the link is put in doubt.
fn has_good_answer(
  link: Link,
  address: Address,
  crawl: Crawl,
  survey: Survey,
  doubted_at: Moment?,
) -> Bool {
  proved require link.vouch is none or not link.is_in_doubt(address)
  claim if result {
    has_passed(crawl, address, link) and not link.is_in_doubt(address)
  }

  claim if doubted_at is none and confirms_approved_page(crawl, address, link) { result }

  crawl.answers_before_latest(address).any(answer => {
    answer.at <= (doubted_at else answer.at) and is_good(link, address, answer, survey)
  })
}

fn is_good(link: Link, address: Address, answer: Fetch, survey: Survey) -> Bool {
  proved require link.vouch is none or not link.is_in_doubt(address)
  claim if result {
    may_pass(address, link, answer) and not link.is_in_doubt(address)
  }

  claim if brings_approved_page(link, answer) { result }

  link.is_news(answer)
    and answer.outcome is :page(_)
    and link.would_pass(answer, survey.context_of_earlier(address, link, answer))
}

proof fn last_page_is_ignored(address: Address, judged: Link, now: Link, fetch: Fetch) {
  require differs_only_in_last_page(judged, now)
  claim every was: Link {
    if has_taken_fetch(address, was, judged, fetch) { has_taken_fetch(address, was, now, fetch) }
  }
}

fn judge(edit link: Link, address: Address, fetch: Fetch, survey: Survey) {
  proved require link.vouch is none or not link.is_in_doubt(address)
  claim has_taken_fetch(address, old link, link, fetch)
  claim link.vouch is none or not link.is_in_doubt(address)
  claim if (old link).is_in_doubt(address) { stays_in_doubt(address, old link, link) }

  link.record(fetch, survey.context(address, link, fetch))
}

pub fn Ledger.approve(edit self, address: Address, editor: Str, now: Moment, force: Bool) {
  claim every other, link in old @links {
    other == address or (@links.get(other) is some(kept) and identical(kept, link))
  }

  claim identical(@cited, old @cited)
  claim if succeeds {
    (old @links).get(address) is some(was)
      and @links.get(address) is some(link)
      and has_approved(was, link)
  }

  edit link = @links.get(address) else fail Refusal.never_cited
  link.approve(editor, now, force)
}

pub fn Ledger.vouch_for(edit self, address: Address, editor: Str, until: Date) {
  claim if succeeds { vouches_only(old self, self, [address], editor, until) }

  edit link = @links.get(address) else fail Refusal.never_cited
  link.vouch_for(address, editor, until)
}

pub fn Ledger.unvouch(edit self, address: Address) {
  claim if succeeds { withdraws_only(old self, self, [address]) }

  edit link = @links.get(address) else fail Refusal.never_cited
  link.unvouch()
}

pub fn Ledger.cited_in_state(self, state: State) -> List<Address> {
  claim every address in result {
    state is not :unapproved or (@links.get(address) is some(link) and link.approval is none)
  }

  claim every address: Address {
    result.has(address) == (@cited.has(address) and @links[address].state() == state)
  }

  @cited.keys().filter(address => @links[address].state() == state)
}

// A link's state isn't enough to go by. The rest of its collapse may have been seen since it was
// fetched, and an older ledger may hold a page on another site with no strike against it.
pub fn Ledger.approvable_in_bulk(self) -> List<Address> {
  claim every address: Address {
    result.has(address)
      == (@cited.has(address)
        and awaits_first_approval(address, @links[address])
        and not Survey.of(@links, Crawl {}).finds_collapsed(address, @links[address]))
  }

  survey = Survey.of(@links, Crawl {})
  @cited_in_state(:unapproved).filter(address => {
    link = @links[address]
    link.latest?.outcome is some(:page(page))
      and page.landing.is_on_site_of(address)
      and not link.is_in_doubt(address)
      and not survey.finds_collapsed(address, link)
  })
}
