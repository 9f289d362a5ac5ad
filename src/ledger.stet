// All that's remembered between runs.
import json { Json }
import ./address { Address }
import ./citations { Audience }
import ./crawl { Crawl }
import ./link { Link, Refusal, State }
import ./survey { Survey }

pub type Ledger {
  pub readonly cited: Map<Address, Audience> = Map(),

  // Every link that has ever been cited, so that an incomplete list can't cost an approval.
  pub readonly links: Map<Address, Link> = Map(),
}
  claim every address, _ in @cited { @links.has(address) }

pub Ledger is Json { is_saved = true }

pub fn Ledger.new() -> Ledger { Ledger {} }

// Replaces the list of citations.
pub fn Ledger.cite(edit self, take audiences: Map<Address, Audience>) {
  for address, _ in audiences {
    if not @links.has(address) { @links[address] = Link() }
  }

  @cited = audiences
}

// Records each fetch of a link that the ledger has, and returns how many were new.
pub fn Ledger.record(edit self, crawl: Crawl) -> Int {
  survey = Survey.of(@links, crawl)
  var recorded = 0
  for address, edit link in @links {
    if crawl.fetches.get(address) is some(fetch) and link.is_news(fetch) {
      link.record(fetch, survey.context(address, link, fetch))
      recorded += 1
    }
  }

  recorded
}

pub fn Ledger.approve(edit self, address: Address, editor: Str, now: Moment, force: Bool) {
  edit link = @links.get(address) else fail Refusal.never_cited
  link.approve(editor, now, force)
}

pub fn Ledger.cited_in_state(self, state: State) -> List<Address> {
  @cited.keys().filter(address => @links[address].state() == state)
}
