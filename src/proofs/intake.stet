// Why a link's last page can be brought up to date after its fetch has been judged.
part of intake

proof fn last_page_is_ignored(address: Address, judged: Link, now: Link, fetch: Fetch) {
  require differs_only_in_last_page(judged, now)
  claim every was: Link {
    if obeys_fetch_rules(address, was, judged, fetch) {
      obeys_fetch_rules(address, was, now, fetch)
    }
  }
}
