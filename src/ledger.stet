// All that's remembered between runs.
part older/ledger, specs/ledger

import json { Json }
import time { Date }
import ./address { Address }
import ./citations { Audience }
import ./collapses { Collapses }
import ./crawl { Crawl }
import ./intake { take_in }
import ./link { Link, Refusal, State }
import ./survey { Survey }

pub type Ledger {
  pub readonly cited: Map<Address, Audience> = Map(),

  // Every link that has ever been cited, so that an incomplete list can't cost an approval.
  pub readonly links: Map<Address, Link> = Map(),
}
  claim every address, _ in @cited { @links.has(address) }
  claim every address, link in @links { link.vouch is none or not link.is_in_doubt(address) }
  claim every method except [approve] { keeps_approvals(old self, self) }
  claim every method except [vouch_for] { adds_no_vouch(old self, self) }

pub Ledger is Json { is_saved = true }

pub fn Ledger.new() -> Ledger { Ledger {} }

// Replaces the list of citations.
pub fn Ledger.cite(edit self, take audiences: Map<Address, Audience>) {
  claim identical(@cited, old audiences)
  claim keeps_links(old self, self)

  for address, _ in audiences {
    if not @links.has(address) { @links[address] = Link() }
  }

  @cited = audiences
}

// Records each fetch of a link that the ledger has, and returns how many were new.
pub fn Ledger.record(edit self, crawl: Crawl) -> Int {
  claim ledger_follows_crawl(old self, self, crawl)
  claim is_crawl_fair(old self, self, crawl)
  claim keeps_doubts(old self, self, [])

  survey = Survey.of(@links, crawl)
  var recorded = 0
  for address, edit link in @links {
    invariant every other, was in old @links {
      @links.get(other) is some(now)
        and if _rest.has(other) {
          identical(now, was)
        } else {
          link_follows_crawl(crawl, other, was, now) and keeps_ledger_claims(crawl, other, was, now)
        }
    }

    if take_in(edit link, address, crawl, survey) { recorded += 1 }
  }

  recorded
}

pub fn Ledger.approve(edit self, address: Address, editor: Str, now: Moment, force: Bool) {
  claim every other, link in old @links {
    other == address or (@links.get(other) is some(kept) and identical(kept, link))
  }

  claim identical(@cited, old @cited)
  claim if succeeds {
    (old @links).get(address) is some(was)
      and @links.get(address) is some(link)
      and has_approved(was, link)
  }

  edit link = @links.get(address) else fail Refusal.never_cited
  link.approve(editor, now, force)
}

pub fn Ledger.vouch_for(edit self, address: Address, editor: Str, until: Date) {
  claim if succeeds { vouches_only(old self, self, [address], editor, until) }

  edit link = @links.get(address) else fail Refusal.never_cited
  link.vouch_for(address, editor, until)
}

pub fn Ledger.unvouch(edit self, address: Address) {
  claim if succeeds { withdraws_only(old self, self, [address]) }

  edit link = @links.get(address) else fail Refusal.never_cited
  link.unvouch()
}

pub fn Ledger.cited_in_state(self, state: State) -> List<Address> {
  claim every address in result {
    state is not :unapproved or (@links.get(address) is some(link) and link.approval is none)
  }

  claim every address: Address {
    result.has(address) == (@cited.has(address) and @links[address].state() == state)
  }

  @cited.keys().filter(address => @links[address].state() == state)
}

// A link's state isn't enough to go by. Since it was fetched, the rest of its collapse may have
// been seen, or a sale may have been read late.
pub fn Ledger.approvable_in_bulk(self) -> List<Address> {
  claim every address: Address {
    result.has(address)
      == (@cited.has(address)
        and awaits_first_approval(address, @links[address])
        and not Collapses.of(@links, Crawl {}).has(address, @links[address]))
  }

  collapses = Collapses.of(@links, Crawl {})
  @cited_in_state(:unapproved).filter(address => {
    link = @links[address]
    link.latest?.outcome is some(:page(page))
      and not link.is_in_doubt(address)
      and not collapses.has(address, link)
      and not is_unstruck_move(address, page)
  })
}
