// What a link needs if an earlier release saved it. In a ledger that this release began, nothing
// here changes an answer.
part of link

// A crawl now marks every link that it puts in doubt. Earlier releases left some unmarked, so their
// doubt has to be read from what they did save.
fn Link.has_older_doubt(self, cited: Address) -> Bool {
  // Until every page of a crawl could raise doubt, the mark left out the latest fetch.
  if @latest?.outcome is some(:page(seen)) and raises_doubt(seen, cited) { return true }

  // Before there was a mark, only a link's problem or its collapse told of the fetches before that.
  @strikes.problem() is some(:for_sale(_) | :sold_or_moved(_))
    or (@collapse() is some(collapse) and not collapse.spot().landing.is_on_site_of(cited))
}

// Before 304s, a failed fetch replaced a link's last page, and there was no `page_source`. So that
// loads as `latest`, and names the failure. It goes on doing so until a newer page comes.
fn Link.page_lost_at(self) -> Moment? {
  fetch = try @source_fetch()
  if fetch.outcome is :failed(_) { fetch.received_at() } else { none }
}

// A page from before that failure may not be the one that was lost, so it can't take its place.
fn Link.may_predate_lost_page(self, fetch: Fetch) -> Bool {
  @page_lost_at() is some(lost_at) and fetch.received_at() <= lost_at
}
