// What a crawl may do to one link, for intake.stet's claims. None of this runs.
part of intake

import ../ledger { has_cause_in, stays_in_doubt }
import ../link {
  brings_approved_page, cleared_by, differs_only_in_last_page, doubted, has_doubted, has_judged,
  is_held_to_site, is_sale_or_move, is_sound_if_unchanged, tracks_doubt, tracks_vouch,
  without_strikes,
}

// A link that's missing from a crawl is left exactly as it was.
pub spec fn has_taken_in(crawl: Crawl, address: Address, was: Link, now: Link) -> Bool {
  opaque
  some(fetch) = crawl.fetches.get(address) else return identical(now, was)

  // Any of the crawl's pages may raise doubt, whether or not it's the latest, or is new.
  is_doubted =
    was.approval is none and not was.is_in_doubt(address) and has_sale_or_move(crawl, address)
  if now.is_in_doubt(address) != (was.is_in_doubt(address) or is_doubted) { return false }
  if not was.is_news(fetch) {
    return if is_doubted { has_doubted(was, now) } else { differs_only_in_last_page(was, now) }
  }

  // Only the latest fetch can earn a strike, and only a good answer before it can clear any first.
  start = if is_doubted { doubted(was) } else { was }
  (has_taken_fetch(address, start, now, fetch) and not confirms_approved_page(crawl, address, was))
    or (has_passed(crawl, address, was)
      and has_taken_fetch(address, without_strikes(start), now, fetch)
      and not now.strikes.is_condemned())
}

spec fn has_taken_fetch(address: Address, was: Link, now: Link, fetch: Fetch) -> Bool {
  opaque
  has_judged(was, now, fetch)
    and is_held_to_site(address, was, now, fetch)
    and is_sound_if_unchanged(was, now, fetch)
    and tracks_doubt(address, was, now, fetch)
    and tracks_vouch(was, now, fetch)
}

spec fn has_sale_or_move(crawl: Crawl, address: Address) -> Bool {
  (crawl.fetches.get(address) is some(latest) and is_sale_or_move(latest, address))
    or any page in crawl.pages_before_latest(address) { is_sale_or_move(page, address) }
}

// Whether the rules allow a new page or 304 before the crawl's latest fetch to be judged sound.
pub spec fn has_passed(crawl: Crawl, address: Address, link: Link) -> Bool {
  (crawl.earlier_304s.get(address) is some(unchanged) and may_pass(address, link, unchanged))
    or any page in crawl.pages_before_latest(address) { may_pass(address, link, page) }
}

spec fn may_pass(address: Address, link: Link, answer: Fetch) -> Bool {
  opaque
  link.is_news(answer) and has_taken_fetch(address, link, cleared_by(link, answer), answer)
}

// Whether one of them shows that the link is just as it was approved, which has to clear it.
spec fn confirms_approved_page(crawl: Crawl, address: Address, link: Link) -> Bool {
  (crawl.earlier_304s.get(address) is some(unchanged) and brings_approved_page(link, unchanged))
    or any page in crawl.pages_before_latest(address) { brings_approved_page(link, page) }
}

// The ledger's rules, for one link.
pub spec fn keeps_rules(crawl: Crawl, address: Address, was: Link, now: Link) -> Bool {
  identical(now.approval, was.approval)
    and (now.vouch is none or (now.vouch == was.vouch and not now.is_in_doubt(address)))
    and has_cause_in(crawl, address, was, now)
    and (not was.is_in_doubt(address) or stays_in_doubt(address, was, now))
}
