// All that's remembered between runs.
import json { Json }
import time { Date }
import ./address { Address }
import ./citations { Audience }
import ./crawl { Crawl }
import ./intake { has_passed, has_taken_in, keeps_rules, take_in }
import ./link {
  Link, Refusal, State, awaits_first_approval, differs_only_in_last_page, has_approved, has_doubted,
  has_vouched, has_withdrawn,
}
import ./survey { Survey }

pub type Ledger {
  pub readonly cited: Map<Address, Audience> = Map(),

  // Every link that has ever been cited, so that an incomplete list can't cost an approval.
  pub readonly links: Map<Address, Link> = Map(),
}
  claim every address, _ in @cited { @links.has(address) }
  claim every address, link in @links { link.vouch is none or not link.is_in_doubt(address) }
  claim every method except [approve] { keeps_approvals(old self, self) }
  claim every method except [vouch_for] { adds_no_vouch(old self, self) }

pub spec fn keeps_approvals(was: Ledger, now: Ledger) -> Bool {
  every address, link in was.links {
    now.links.get(address) is some(kept) and identical(kept.approval, link.approval)
  }
}

// Each named link has been approved. Any other is as it was, or is cited and has been given its
// first version.
pub spec fn approves_only(was: Ledger, now: Ledger, named: [Address]) -> Bool {
  every address, link in was.links {
    now.links.get(address) is some(kept)
      and if named.has(address) {
        has_approved(link, kept)
      } else {
        identical(kept, link)
          or (named.is_empty()
            and was.cited.has(address)
            and awaits_first_approval(address, link)
            and has_approved(link, kept))
      }
  }
}

// No link is condemned without an earlier strike and a new fetch, and none is let off unless it has
// brought a new page or is one of those that the editor named.
pub spec fn is_fair(was: Ledger, now: Ledger, named: [Address]) -> Bool {
  every address, link in was.links {
    now.links.get(address) is some(kept) and has_cause(link, kept, named.has(address))
  }
}

// The same for a crawl, where a new page or 304 may let a link off whatever follows it.
pub spec fn is_fair_after(was: Ledger, now: Ledger, crawl: Crawl) -> Bool {
  every address, link in was.links {
    now.links.get(address) is some(kept) and has_cause_in(crawl, address, link, kept)
  }
}

pub spec fn has_cause_in(crawl: Crawl, address: Address, was: Link, now: Link) -> Bool {
  has_cause(was, now, false) or (has_passed(crawl, address, was) and not now.strikes.is_condemned())
}

spec fn has_cause(was: Link, now: Link, is_named: Bool) -> Bool {
  if was.strikes.is_condemned() == now.strikes.is_condemned() { return true }
  is_fetched = now.latest is some(fetch) and was.is_news(fetch)
  if now.strikes.is_condemned() { return is_fetched and was.strikes.standing is :suspect(_) }
  now.strikes.standing is :sound
    and (is_named or (is_fetched and now.latest?.outcome is some(:page(_))))
}

// Unless the editor named it, a link that's in doubt stays so. It gains no approved version, and
// has a strike if anything but its last page has changed.
pub spec fn keeps_doubts(was: Ledger, now: Ledger, named: [Address]) -> Bool {
  every address, link in was.links {
    if link.is_in_doubt(address) and not named.has(address) {
      now.links.get(address) is some(kept) and stays_in_doubt(address, link, kept)
    }
  }
}

pub spec fn stays_in_doubt(address: Address, was: Link, now: Link) -> Bool {
  now.is_in_doubt(address)
    and now.approval is none
    and (differs_only_in_last_page(was, now) or now.strikes.standing is not :sound)
}

// Every vouch is just as it was, so none has begun or been lengthened.
pub spec fn adds_no_vouch(was: Ledger, now: Ledger) -> Bool {
  every address, link in now.links {
    link.vouch is none or link.vouch == was.links.get(address)?.vouch
  }
}

// Each named link has been vouched for, and any other is as it was.
pub spec fn vouches_only(
  was: Ledger,
  now: Ledger,
  named: [Address],
  editor: Str,
  until: Date,
) -> Bool {
  identical(now.cited, was.cited) and every address, link in was.links {
    now.links.get(address) is some(kept)
      and if named.has(address) {
        has_vouched(address, link, kept, editor, until)
      } else {
        identical(kept, link)
      }
  }
}

// Each named link has had its vouch withdrawn, and any other is as it was.
pub spec fn withdraws_only(was: Ledger, now: Ledger, named: [Address]) -> Bool {
  identical(now.cited, was.cited) and every address, link in was.links {
    now.links.get(address) is some(kept)
      and if named.has(address) { has_withdrawn(link, kept) } else { identical(kept, link) }
  }
}

pub Ledger is Json { is_saved = true }

pub fn Ledger.new() -> Ledger { Ledger {} }

spec fn has_recovered(address: Address, was: Link, now: Link) -> Bool {
  is_doubted = was.last_page() is some(page) and was.is_doubted_for(address, page)
  if is_doubted { has_doubted(was, now) } else { identical(now, was) }
}

// An older ledger may have kept a sale or a move as a link's last page, and raised no doubt.
pub fn Ledger.recover_doubts(edit self) {
  claim identical(@cited, old @cited)
  claim every address, was in old @links {
    @links.get(address) is some(now) and has_recovered(address, was, now)
  }

  for address, edit link in @links {
    if link.last_page() is some(page) and link.is_doubted_for(address, page) {
      link.doubt_in_hindsight()
    }
  }
}

// No link has changed, and any that's new has no version, fetch, strike or doubt.
pub spec fn keeps_links(was: Ledger, now: Ledger) -> Bool {
  (every address, _ in was.links { now.links.has(address) }) and every address, link in now.links {
    match was.links.get(address) {
      some(earlier) => identical(link, earlier)
      none => link.approval is none and link.state() is :unfetched and not link.is_in_doubt(address)
    }
  }
}

// Replaces the list of citations.
pub fn Ledger.cite(edit self, take audiences: Map<Address, Audience>) {
  claim identical(@cited, old audiences)
  claim keeps_links(old self, self)

  for address, _ in audiences {
    if not @links.has(address) { @links[address] = Link() }
  }

  @cited = audiences
}

pub spec fn has_recorded(was: Ledger, now: Ledger, crawl: Crawl) -> Bool {
  identical(now.cited, was.cited) and every address, link in was.links {
    now.links.get(address) is some(kept) and has_taken_in(crawl, address, link, kept)
  }
}

// Records each fetch of a link that the ledger has, and returns how many were new.
pub fn Ledger.record(edit self, crawl: Crawl) -> Int {
  claim has_recorded(old self, self, crawl)
  claim is_fair_after(old self, self, crawl)
  claim keeps_doubts(old self, self, [])

  survey = Survey.of(@links, crawl)
  var recorded = 0
  for address, edit link in @links {
    invariant every other, was in old @links {
      @links.get(other) is some(now)
        and if _rest.has(other) {
          identical(now, was)
        } else {
          has_taken_in(crawl, other, was, now) and keeps_rules(crawl, other, was, now)
        }
    }

    if take_in(edit link, address, crawl, survey) { recorded += 1 }
  }

  recorded
}

pub fn Ledger.approve(edit self, address: Address, editor: Str, now: Moment, force: Bool) {
  claim every other, link in old @links {
    other == address or (@links.get(other) is some(kept) and identical(kept, link))
  }

  claim identical(@cited, old @cited)
  claim if succeeds {
    (old @links).get(address) is some(was)
      and @links.get(address) is some(link)
      and has_approved(was, link)
  }

  edit link = @links.get(address) else fail Refusal.never_cited
  link.approve(editor, now, force)
}

pub fn Ledger.vouch_for(edit self, address: Address, editor: Str, until: Date) {
  claim if succeeds { vouches_only(old self, self, [address], editor, until) }

  edit link = @links.get(address) else fail Refusal.never_cited
  link.vouch_for(address, editor, until)
}

pub fn Ledger.unvouch(edit self, address: Address) {
  claim if succeeds { withdraws_only(old self, self, [address]) }

  edit link = @links.get(address) else fail Refusal.never_cited
  link.unvouch()
}

pub fn Ledger.cited_in_state(self, state: State) -> List<Address> {
  claim every address in result {
    state is not :unapproved or (@links.get(address) is some(link) and link.approval is none)
  }

  claim every address: Address {
    result.has(address) == (@cited.has(address) and @links[address].state() == state)
  }

  @cited.keys().filter(address => @links[address].state() == state)
}

// A link's state isn't enough to go by. The rest of its collapse may have been seen since it was
// fetched, and an older ledger may hold a page on another site with no strike against it.
pub fn Ledger.approvable_in_bulk(self) -> List<Address> {
  claim every address: Address {
    result.has(address)
      == (@cited.has(address)
        and awaits_first_approval(address, @links[address])
        and not Survey.of(@links, Crawl {}).finds_collapsed(address, @links[address]))
  }

  survey = Survey.of(@links, Crawl {})
  @cited_in_state(:unapproved).filter(address => {
    link = @links[address]
    link.latest?.outcome is some(:page(page))
      and page.landing.is_on_site_of(address)
      and not link.is_in_doubt(address)
      and not survey.finds_collapsed(address, link)
  })
}
