# Notes

## Rules that must always hold
1. One failed fetch never condemns a link, in doubt or not, even if its crawl is read twice, and whether before, during or after a vouch.
2. A link that's missing from a crawl gains no strike, and loses none.
3. Drift is always measured from the last approved version, so small changes add up.
4. Only an editor's approval replaces that version, however many runs go by.
5. A link that keeps failing reaches the repair list, unless a vouch excuses it. It stays until it's seen to be sound, is approved, is vouched for or is no longer cited.
6. The repair list puts the most read first, and never drops a repair in favor of one that's less read.
7. A link that a crawl finds on another site before it has an approved version is never approved in bulk, only by its address, whatever the order of lines and files. Nor is one that's found for sale. A failed fetch or a disguised error page there doesn't count.
8. Once a link has an approved version, a move is judged from that version, and not from the cited address.
9. A link that's in doubt never becomes sound or `unapproved`, and is never approved in bulk, however many runs go by, until an editor approves it by its address.
10. A vouch hides only the kind of problem that it was given for, and only in fetches up to its date. Only `vouch` begins or lengthens one.
11. Vouching never changes an approved version, so drift is still measured from it, and never clears a link that's in doubt.
12. If crawls are read in order, a good answer between two failures parts them. That's a new page or 304 that would earn no strike.
13. Reading the same crawl twice changes nothing the second time.
14. Once a collapse has been found, no failed fetch lets any of its links out of it, even one that has no strike yet.

## Other rules
- A crawl has the format in README.md. The time of each fetch is how a crawl that's read twice is told from a second failure.
- Readership comes from the list of citations, which is given apart from the crawls.
- Citing a link doesn't approve it. Until an editor approves a version, a link is checked for everything but drift and the loss of its words.
- Two strikes of a kind condemn a link. They have to come from separate crawl files, however close in time.
- A 401, 403 or 429 is a failed fetch, and is listed as "Blocked". As there's no page to approve, it stays until the crawler gets in, an editor vouches for it or the link is no longer cited.
- A link with no approved version that leads to another site is worded as "Sold or moved", unless the page is for sale, an error page or collapsed. Approving it needs no `--force`.
- An older ledger may have such a link as `unapproved`. It stays so until its next fetch, but it's in doubt, and `approve --new` passes over it.
- In an older ledger, a link with no approved version is in doubt if its latest fetch or its recorded problem shows a wrong page that's for sale or on another site. A collapse that's remembered through failed fetches counts as a recorded problem. So does the last page, if that ledger kept one. A sale that it has forgotten raises no doubt.
- A page raises doubt even if a later line counts instead, or its file is read late. It earns no strike, so the link may stay `unapproved` until its next fetch, which may be in the same crawl.
- When a sale that's read late withdraws a vouch, the fetch that was being excused earns its strike. If the crawl has a newer fetch, only that one earns a strike.
- A link that was fetched before the rest of its collapse was seen gains no strike until its next fetch, but `approve --new` passes over it.
- A link whose fetches fail goes on counting toward a collapse that it was in, even as an error page, until a crawl's latest fetch is a real page or it's approved. So a link that joins the collapse meanwhile is collapsed too. One that failed before the collapse was found doesn't count, and only a crawl's latest fetches can find one.
- Addresses match whatever the case of the scheme and the host's ASCII letters, a usual port, a sign-in or a fragment.
- Apart from README.md's limits, a redirect is read as a browser would read it, so a backslash before its query is a slash. In a cited address, it isn't.
- If a crawl has an address more than once, its latest fetch counts. In a tie, a page beats a 304, and a 304 beats a failure.
- A 304 is judged as if the link's last page had been fetched again. So a wrong page or a disguised error page earns another strike, doubt stays, and a vouch excuses it or ends as usual.
- A link's last page is the newest 2xx page that any crawl has brought since it was first cited, even if a later failure counted instead, or its crawl was read late.
- A good answer clears the link's strikes whatever follows it in its crawl, even a sale or a line that beats it in a tie. One that comes after a sale or a move that raises doubt isn't good, and nor is one that would collapse with any of the crawl's other pages.
- A page or a 304 that gives way to a later line never earns a strike, and doesn't show that its host is up. Such a 304 stands for the last page that's dated before it, and gets no warning if it ends elsewhere.
- A 304 that's no newer than the link's latest recorded fetch clears nothing. It gets no warning, and nor does one for an address that was never cited. Both show that their host is up.
- A 304 has to end at just the address that the last page did, so https, www and a final slash make a difference. One that redirects to something that isn't a web address is skipped too.
- If an older ledger has lost a link's last page, only a page that's newer than that ledger's latest fetch takes its place, since an older one may not be the last.
- A crawl's line is skipped, with a warning, if it can't be read or is dated more than a day ahead.
- Status 0 with no `error`, or a blank one, is worded as "no answer (status 0)".
- A citation that isn't an http or https address is skipped with a warning. Any other fault refuses the whole list, including a page that's given two numbers of readers.
- A link that's no longer cited keeps its approved version and its strikes, and its fetches are still recorded. It's in no list.
- A page that says "NAME is for sale" is a parked domain if NAME is the domain of the cited address or of any redirect. A label of up to three letters under a country's code, as in co.uk, is taken for a registry and not a domain.
- A failed fetch between two wrong pages doesn't excuse them, and a condemned link that comes back as the wrong page stays condemned.
- A page within 10% drift of its approved version isn't taken for an error page or a collapse, unless it has no words to go by.
- An approved page may move to another site if it has drifted by less than 50%. One with no words, such as a PDF, needs approving again.
- A home page's path is just `/`, whatever its query. Once a link has an approved version, any wordless page on another site is "Sold or moved", even a home page that's collapsed.
- https and www make no difference to a site. A subdomain is the same site as its parent, but not as another subdomain beside it.
- Links that were approved at the same address or with the same text count as one page toward a collapse. So do addresses that differ only in https, www, a final slash or `utm_` parameters.
- Pages that now have one text have collapsed, whichever of them redirect. A page that's still at its own address, and that others redirect to, hasn't, unless its text is at three or more addresses.
- A collapsed link stays so while it leads to the same page, even if the others no longer do, and whatever failed fetches or vouches come between.
- The common words of English, Spanish, French and German are left out of every page, whatever its language. So "die", "war" and "son" don't count in English either.
- A full profile from an older ledger loses its Spanish, French and German common words, and a page is compared with it by only as many of its most frequent words as are left.
- Drift of 90% or more is worded as "Replaced or sold".
- A host is named as "Down for one crawl so far" from a crawl that finds it down until it has a repair or one of its links answers.
- A host's readership counts each citing page once. Repairs with equal readership keep the order of the citations.
- If `approve`, `vouch` or `unvouch` refuses one address, it changes none.
- A link's listed problem is the one that `show` gives, so a suspect link can be vouched for, and so can one that's no longer cited.
- A link in doubt is refused a vouch for its doubt, whatever else is wrong with the request.
- A vouch excuses the fetch that it was given for, so withdrawing it before the next crawl leaves the link suspect, with one strike however many it had.
- Vouching again may shorten a vouch as well as lengthen it.
- An address that's named twice in one `unvouch` has its vouch withdrawn once, and isn't refused.
- Only `cite` starts a ledger. A damaged ledger is refused, and never overwritten.
