// A proof about several fetches in a row, which nothing calls. A `proof fn` can't edit a value, so
// this makes the calls itself, and claims that what it ends with is always true.
part of link

// Once a page has earned no strike, a 304 clears any failures since, so the next condemns nothing.
// That leaves out a page that a vouch was excusing, or that's since been found to have collapsed.
pub fn proof_that_a_304_parts_failures(
  take link: Link,
  good: Fetch,
  failures: [Fetch; 3],
  at: Moment,
  context: Context,
) -> ProofOnly<Bool> {
  require link.is_news(good) and diagnose(good.outcome, link.approved_page(), context) is none
  require every failure in failures { failure.outcome is :failed(_) }
  require good.at < failures[0].at < failures[1].at < at
  claim result

  link.record(good, context)
  link.record(failures[0], context)
  link.record(failures[1], context)
  page = link.last_page() else return proof_only(false)
  link.record(page.repeated_at(at), context)
  is_cleared = link.strikes.standing is :sound
  link.record(failures[2], context)
  proof_only(is_cleared and not link.strikes.is_condemned())
}
