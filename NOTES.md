# Notes

## Rules that must always hold
1. One failed fetch never condemns a link, in doubt or not, and whether before, during or after a vouch. If crawls are read in order, a good answer between two failures parts them.
2. A link that's missing from a crawl gains no strike and loses none, and reading a crawl twice changes nothing the second time.
3. Drift and moves are always judged from the last approved version, and only an editor's approval replaces it.
4. A link that keeps failing reaches the repair list, unless a vouch excuses it. It stays until it's seen to be sound, is approved, is vouched for or is no longer cited.
5. The repair list puts the most read first, and never drops a repair for one that's less read.
6. A link that any crawl finds for sale or on another site before it has an approved version is in doubt, whatever the order of lines and files. Until an editor approves it by its address, it's never approved in bulk, and no fetch or vouch clears it.
7. A vouch hides only the kind of problem that it was given for, and only in fetches up to its date. Only `vouch` begins or lengthens one.
8. Once a collapse has been found, no failed fetch lets any of its links out of it, even one that has no strike yet.

## Other rules
### Input
- A citation that isn't an http or https address is skipped with a warning. Any other fault refuses the whole list, including a page with two numbers of readers.
- A crawl's line is skipped with a warning if it can't be read, has a status other than 0 or 100 to 999, or is dated more than a day ahead. An `error` that isn't blank overrules the status, and status 0 without one is worded as "no answer (status 0)".
- Addresses match whatever the case of the scheme and the host's ASCII letters, a usual port, a sign-in or a fragment. In a redirect, a backslash before the query is a slash, as it is to a browser.
- Among an address's lines with one time, a page beats a 304, and a 304 beats a failure. A fetch that's no newer than the last one recorded earns no strike and clears none.
- A link that's no longer cited is in no list, but keeps its version and its strikes, still has its fetches recorded, and can be vouched for.

### Pages and strikes
- A failed fetch between two wrong pages doesn't excuse them, and a condemned link that comes back as the wrong page stays condemned.
- A good answer is a new page or 304 that would earn no strike. It clears the link's strikes whatever follows it in its crawl, even in a tie. It isn't good if it comes after the page that raises doubt, or would collapse with any of the crawl's other pages.
- A page within 10% drift of its approved version isn't taken for an error page or a collapse, unless it has no words. Drift of 90% or more is worded as "Replaced or sold".
- The four languages' common words are left out of every page, so "die", "war" and "son" don't count in English either.
- "NAME is for sale" marks a parked domain if NAME is the domain of the cited address or of any redirect. A label of up to three letters under a country's code, as in co.uk, is a registry.
- https and www make no difference to a site. A subdomain is the same site as its parent, but not as a subdomain beside it.
- An approved page may move to another site if it has words and has drifted by less than 50%. Otherwise it's "Sold or moved", even if it's collapsed, unless it's for sale or an error page.
- Before approval, any page on another site is "Sold or moved", unless it's for sale, an error page or collapsed. Approving it needs no `--force`.
- A wordless page that was approved elsewhere is wrong at a home page, whose path is just `/`, whatever its query. It's "Sold or moved", unless it's collapsed.

### Doubt
- A failed fetch or a disguised error page raises no doubt, wherever it is. A sale or a move raises it even if it's collapsed.
- One that a later line replaces, or that's read late, earns no strike, so the link may stay `unapproved` until its next fetch. It withdraws any vouch, and the fetch that was being excused earns its strike, unless the crawl has a newer one.

### Collapses
- Links that were approved at one address or with one text count as one page. So do addresses that differ only in https, www, a final slash or `utm_` parameters.
- Pages that now have one text have collapsed, whichever of them redirect. A page at its own address that others redirect to hasn't, unless its text is at three or more addresses.
- A link that was fetched before the rest of its collapse was seen gains no strike until its next fetch. A collapsed link stays so while it leads to the same page, even if the others no longer do, and whatever failures or vouches come between.
- A failing link counts toward its collapse until it's approved, or a crawl's latest fetch of it is a real page. One that failed before the collapse was found doesn't count.

### 304s
- A link's last page is the newest 2xx page that any crawl has brought since it was first cited, even if that wasn't the fetch that was recorded. A 304 has to end at just that page's address, so https, www and a final slash matter. Its `text` is ignored.
- A skipped 304 is read as if it weren't there. One that's out of date, or for an address that was never cited, gets no warning, and shows that its host is up.
- A 304 that gives way to a later line stands for the last page before it, and gets no warning. Like a page that gives way, it doesn't show that its host is up.

### Vouches
- A suspect or condemned link can only be vouched for if its latest fetch found the problem that it's listed for. Doubt is the reason given for a refusal, whatever else is wrong.
- The date is 0 to 366 days after the UTC day of that fetch. The first fetch that's dated after it ends the vouch, and today's date plays no part.
- Vouching again replaces the name and the date, even with an earlier one. An approval leaves a vouch in place.
- After `unvouch`, a latest fetch that was being excused earns one strike, unless its page has been approved since. An address that's named twice isn't refused.

### Commands and the ledger
- If `approve`, `vouch` or `unvouch` refuses one address, it changes none.
- Repairs with equal readership keep the order of the citations.
- A host is named as "Down for one crawl so far" from a crawl that finds it down until it has a repair or one of its links answers.
- Only `cite` starts a ledger. A damaged ledger is refused, and never overwritten.

### Ledgers from earlier releases
- A link with no approved version is in doubt if its latest fetch, its last page, its recorded problem or its remembered collapse shows a sale or a move. If it was `unapproved`, it stays so until its next fetch.
- If a link's last page was lost, only a page that's newer than that ledger's latest fetch takes its place.
- If a full profile has lost common words, a page is compared with it by only as many of its most frequent words as are left.
