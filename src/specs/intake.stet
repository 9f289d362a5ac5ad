// What a crawl may do to one link, for intake.stet's claims. None of this runs.
part of intake

import ../ledger { is_crawl_fair_to_link, stays_in_doubt }
import ../link {
  brings_approved_page, cleared_by, differs_only_in_last_page, gets_due_strike,
  has_doubted_in_hindsight, is_held_to_site, is_sale_or_move, is_sound_if_unchanged, tracks_doubt,
  tracks_vouch, with_doubt, without_strikes,
}

// All that a crawl does to a link. One that's missing from it is left exactly as it was.
pub spec fn link_follows_crawl(crawl: Crawl, address: Address, was: Link, now: Link) -> Bool {
  opaque
  some(fetch) = crawl.fetches.get(address) else return identical(now, was)

  // Any of the crawl's pages may raise doubt, whether or not it's the latest, or is new.
  is_doubted =
    was.approval is none and not was.is_in_doubt(address) and has_sale_or_move(crawl, address)
  if now.is_in_doubt(address) != (was.is_in_doubt(address) or is_doubted) { return false }
  if not was.is_news(fetch) {
    return if is_doubted {
      has_doubted_in_hindsight(was, now)
    } else {
      differs_only_in_last_page(was, now)
    }
  }

  // Only the latest fetch can earn a strike, and only a good answer before it can clear any first.
  start = if is_doubted { with_doubt(was) } else { was }
  (obeys_fetch_rules(address, start, now, fetch)
      and not confirms_approved_page(crawl, address, was))
    or (has_grounds_to_clear(crawl, address, was)
      and obeys_fetch_rules(address, without_strikes(start), now, fetch)
      and not now.strikes.is_condemned())
}

// All that recording one fetch does to a link.
spec fn obeys_fetch_rules(address: Address, was: Link, now: Link, fetch: Fetch) -> Bool {
  opaque
  gets_due_strike(was, now, fetch)
    and is_held_to_site(address, was, now, fetch)
    and is_sound_if_unchanged(was, now, fetch)
    and tracks_doubt(address, was, now, fetch)
    and tracks_vouch(was, now, fetch)
}

spec fn has_sale_or_move(crawl: Crawl, address: Address) -> Bool {
  (crawl.fetches.get(address) is some(latest) and is_sale_or_move(latest, address))
    or any page in crawl.pages_before_latest(address) { is_sale_or_move(page, address) }
}

// Whether the rules allow a new page or 304 before the crawl's latest fetch to be judged sound.
pub spec fn has_grounds_to_clear(crawl: Crawl, address: Address, link: Link) -> Bool {
  (crawl.earlier_304s.get(address) is some(unchanged)
      and may_be_judged_sound(address, link, unchanged))
    or any page in crawl.pages_before_latest(address) { may_be_judged_sound(address, link, page) }
}

spec fn may_be_judged_sound(address: Address, link: Link, answer: Fetch) -> Bool {
  opaque
  link.is_news(answer) and obeys_fetch_rules(address, link, cleared_by(link, answer), answer)
}

// Whether one of them shows that the link is just as it was approved, which has to clear it.
spec fn confirms_approved_page(crawl: Crawl, address: Address, link: Link) -> Bool {
  (crawl.earlier_304s.get(address) is some(unchanged) and brings_approved_page(link, unchanged))
    or any page in crawl.pages_before_latest(address) { brings_approved_page(link, page) }
}

// One link's share of the claims on Ledger and on Ledger.record.
pub spec fn keeps_ledger_claims(crawl: Crawl, address: Address, was: Link, now: Link) -> Bool {
  identical(now.approval, was.approval)
    and (now.vouch is none or (now.vouch == was.vouch and not now.is_in_doubt(address)))
    and is_crawl_fair_to_link(crawl, address, was, now)
    and (not was.is_in_doubt(address) or stays_in_doubt(address, was, now))
}
