// How a ledger may change, for the claims in ledger.stet and main.stet. None of this runs.
part of ledger

import ../intake { has_grounds_to_clear, keeps_ledger_claims, link_follows_crawl }
import ../link {
  awaits_first_approval, differs_only_in_last_page, has_approved, has_vouched, has_withdrawn,
}

// ## What each command does

// No link has changed, and any that's new has no version, fetch, strike or doubt.
pub spec fn keeps_links(was: Ledger, now: Ledger) -> Bool {
  (every address, _ in was.links { now.links.has(address) }) and every address, link in now.links {
    match was.links.get(address) {
      some(earlier) => identical(link, earlier)
      none => link.approval is none and link.state() is :unfetched and not link.is_in_doubt(address)
    }
  }
}

pub spec fn ledger_follows_crawl(was: Ledger, now: Ledger, crawl: Crawl) -> Bool {
  identical(now.cited, was.cited) and every address, link in was.links {
    now.links.get(address) is some(kept) and link_follows_crawl(crawl, address, link, kept)
  }
}

// Each named link has been approved. Any other is as it was, or is cited and has been given its
// first version.
pub spec fn approves_only(was: Ledger, now: Ledger, named: [Address]) -> Bool {
  every address, link in was.links {
    now.links.get(address) is some(kept)
      and if named.has(address) {
        has_approved(link, kept)
      } else {
        identical(kept, link)
          or (named.is_empty()
            and was.cited.has(address)
            and awaits_first_approval(address, link)
            and has_approved(link, kept))
      }
  }
}

// Each named link has been vouched for, and any other is as it was.
pub spec fn vouches_only(
  was: Ledger,
  now: Ledger,
  named: [Address],
  editor: Str,
  until: Date,
) -> Bool {
  identical(now.cited, was.cited) and every address, link in was.links {
    now.links.get(address) is some(kept)
      and if named.has(address) {
        has_vouched(address, link, kept, editor, until)
      } else {
        identical(kept, link)
      }
  }
}

// Each named link has had its vouch withdrawn, and any other is as it was.
pub spec fn withdraws_only(was: Ledger, now: Ledger, named: [Address]) -> Bool {
  identical(now.cited, was.cited) and every address, link in was.links {
    now.links.get(address) is some(kept)
      and if named.has(address) { has_withdrawn(link, kept) } else { identical(kept, link) }
  }
}

// ## What holds across commands

pub spec fn keeps_approvals(was: Ledger, now: Ledger) -> Bool {
  every address, link in was.links {
    now.links.get(address) is some(kept) and identical(kept.approval, link.approval)
  }
}

// Every vouch is just as it was, so none has begun or been lengthened.
pub spec fn adds_no_vouch(was: Ledger, now: Ledger) -> Bool {
  every address, link in now.links {
    link.vouch is none or link.vouch == was.links.get(address)?.vouch
  }
}

// Unless the editor named it, a link that's in doubt stays so. It gains no approved version, and
// has a strike if anything but its last page has changed.
pub spec fn keeps_doubts(was: Ledger, now: Ledger, named: [Address]) -> Bool {
  every address, link in was.links {
    if link.is_in_doubt(address) and not named.has(address) {
      now.links.get(address) is some(kept) and stays_in_doubt(address, link, kept)
    }
  }
}

pub spec fn stays_in_doubt(address: Address, was: Link, now: Link) -> Bool {
  now.is_in_doubt(address)
    and now.approval is none
    and (differs_only_in_last_page(was, now) or now.strikes.standing is not :sound)
}

// No link is condemned without an earlier strike and a new fetch, and none is let off unless it has
// brought a new page or is one of those that the editor named.
pub spec fn is_fair(was: Ledger, now: Ledger, named: [Address]) -> Bool {
  every address, link in was.links {
    now.links.get(address) is some(kept) and is_fair_to_link(link, kept, named.has(address))
  }
}

spec fn is_fair_to_link(was: Link, now: Link, is_named: Bool) -> Bool {
  if was.strikes.is_condemned() == now.strikes.is_condemned() { return true }
  is_fetched = now.latest is some(fetch) and was.is_news(fetch)
  if now.strikes.is_condemned() { return is_fetched and was.strikes.standing is :suspect(_) }
  now.strikes.standing is :sound
    and (is_named or (is_fetched and now.latest?.outcome is some(:page(_))))
}

// The same for a crawl, where a new page or 304 may let a link off whatever follows it.
pub spec fn is_crawl_fair(was: Ledger, now: Ledger, crawl: Crawl) -> Bool {
  every address, link in was.links {
    now.links.get(address) is some(kept) and is_crawl_fair_to_link(crawl, address, link, kept)
  }
}

pub spec fn is_crawl_fair_to_link(crawl: Crawl, address: Address, was: Link, now: Link) -> Bool {
  is_fair_to_link(was, now, false)
    or (has_grounds_to_clear(crawl, address, was) and not now.strikes.is_condemned())
}
