// Takes in what a crawl has for one link: any good answer, any doubt, and then its latest fetch.
part specs/intake, proofs/intake

import ./address { Address }
import ./crawl { Crawl, Fetch }
import ./link { Link }
import ./survey { Survey }

// Returns whether the crawl has a new fetch of the link.
pub fn take_in(edit link: Link, address: Address, crawl: Crawl, survey: Survey) -> Bool {
  proved require link.vouch is none or not link.is_in_doubt(address)
  claim link_follows_crawl(crawl, address, old link, link)
  claim keeps_ledger_claims(crawl, address, old link, link)

  fetch = crawl.fetches.get(address) else return false
  is_news = link.is_news(fetch)
  doubted_at = first_doubt(link, address, crawl)
  if is_news {
    if has_good_answer(link, address, crawl, survey, doubted_at) { link.clear_strikes() }
    if doubted_at is not none { link.doubt() }
    judge(edit link, address, fetch, survey)
  } else if doubted_at is not none {
    link.doubt_in_hindsight()
  }

  spec judged = link
  if crawl.last_brought(address) is some(page) { link.keep_page(page) }
  proof last_page_is_ignored(address, judged, link, fetch)
  is_news
}

// When the crawl first brought a page that puts the link in doubt.
fn first_doubt(link: Link, address: Address, crawl: Crawl) -> Moment? {
  claim (result is not none)
    == (link.approval is none
      and not link.is_in_doubt(address)
      and has_sale_or_move(crawl, address))

  times = crawl.pages_before_latest(address).filter_map(page => {
    if link.is_doubted_for(address, page) { some(page.at) } else { none }
  })

  if times.min() is some(first) { return first }
  latest = try crawl.fetches.get(address)
  if link.is_doubted_for(address, latest) { latest.at } else { none }
}

// Whether a new page or 304 before the crawl's latest fetch would earn no strike. None is good that
// comes after the link is put in doubt.
fn has_good_answer(
  link: Link,
  address: Address,
  crawl: Crawl,
  survey: Survey,
  doubted_at: Moment?,
) -> Bool {
  proved require link.vouch is none or not link.is_in_doubt(address)
  claim if result {
    has_grounds_to_clear(crawl, address, link) and not link.is_in_doubt(address)
  }

  claim if doubted_at is none and confirms_approved_page(crawl, address, link) { result }

  crawl.answers_before_latest(address).any(answer => {
    is_too_late = doubted_at is some(at) and answer.at > at
    not is_too_late and is_good(link, address, answer, survey)
  })
}

fn is_good(link: Link, address: Address, answer: Fetch, survey: Survey) -> Bool {
  proved require link.vouch is none or not link.is_in_doubt(address)
  claim if result {
    may_be_judged_sound(address, link, answer) and not link.is_in_doubt(address)
  }

  claim if brings_approved_page(link, answer) { result }

  link.is_news(answer)
    and answer.outcome is :page(_)
    and link.verdict_on(answer, survey.context_of_earlier(address, link, answer)) is not :strike(_)
}

fn judge(edit link: Link, address: Address, fetch: Fetch, survey: Survey) {
  proved require link.vouch is none or not link.is_in_doubt(address)
  claim obeys_fetch_rules(address, old link, link, fetch)
  claim link.vouch is none or not link.is_in_doubt(address)
  claim if (old link).is_in_doubt(address) { stays_in_doubt(address, old link, link) }

  link.record(fetch, survey.context(address, link, fetch), survey.collapses.held_spot(address))
}
