# linkrot

Compares successive crawls of outside links with the version of each page that an editor approved. It catches dead links, error pages that claim success, sold domains, gradual drift, many addresses collapsing onto one page and whole hosts being down. Editors get a short repair list, ordered by readership. It reads your crawler's files, and fetches nothing itself.

Build it with `stet release -o out/linkrot`, and put out/ on your PATH.

    linkrot cite example/citations.csv
    linkrot check example/week1.jsonl
    linkrot approve --new --by Ann
    linkrot check example/week2.jsonl
    linkrot check example/week3.jsonl

The last command prints [this list](example/week3.out), which begins:

    1. https://debtline.example/advice (31,000 readers)
       Domain for sale: it says "debtline.example is for sale"
       Cited on /money-worries
    2. https://tenants.example/deposits (19,000 readers)
       Collapsed: 3 pages have become the one at https://tenants.example/
       Cited on /renting
    3. https://warmhomes.example/scheme (12,500 readers)
       Drifted: 76% different from the approved version
       Cited on /heating-costs

For each one, either mend the citing page and `cite` the new list, or look at the change and accept it:

    linkrot show https://warmhomes.example/scheme
    linkrot approve --by Ann https://warmhomes.example/scheme

If a site blocks the crawler, or a page is always changing, look at it and [vouch for it](#vouching) until a date.

## Commands
| Command | What it does |
|-|-|
| `cite FILE` | Replaces the list of links to watch. |
| `check FILE [--top N]` | Records a crawl (`-` for standard input), and prints the repair list. |
| `report [--top N]` | Prints the repair list: the 20 most read, or the top N. |
| `list STATE` | Lists the links that are `condemned`, `suspect`, `unfetched`, `unapproved`, `vouched` or `sound`. |
| `show URL` | Compares a link's latest fetch with its approved version. |
| `approve --by NAME URL...` | Approves pages as they were last fetched, and clears their strikes. What looks like an error page or a parked domain needs `--force`. |
| `approve --by NAME --new` | Approves the `unapproved` links: those with no approved version and nothing against them. It passes over any that's vouched for, is in doubt, leads to another site or is part of a collapse. |
| `vouch --by NAME --until YYYY-MM-DD URL...` | Clears the strikes of blocked or drifted links, and excuses that problem until the date. |
| `unvouch URL...` | Withdraws the links' vouches. |

What's remembered is in `linkrot-data/`, or the folder that `--data` names. The exit code is 0 when the work was done, even if there are repairs, 1 when some lines of input were skipped, and 2 when the command failed. It's 101 if the output couldn't be written, or 141 for a closed pipe, and then any change has still been saved.

## Input
**Citations** are CSV with the columns `page` (one of yours), `url` (an outside link on it) and `readers` (of your page, over any one period). A link's readership is the sum over the pages that cite it.

**A crawl** has a JSON object on each line. Other fields are ignored.

| Field | |
|-|-|
| `url` | The address as it's cited. |
| `fetched` | When, as in `2026-12-07T02:00:00Z`. |
| `status` or `error` | The final HTTP status, or a few words on why there was no answer. Status 304 means that the page is [unchanged](#unchanged-pages). Status 0 means no answer, with or without an `error`. A line with any other status outside 100 to 999 is skipped. |
| `redirects` | Optional: the locations that were followed, in order. |
| `text` | Optional: the page's main text, without markup. Leave out menus if you can, since they hide drift. |

## How a link is judged
A page's profile is its 64 most frequent words, apart from numbers and the common words of English, Spanish, French and German. Drift is the share of two profiles' words that they don't have in common. A fetch earns a strike in one of two ways:

- **It failed:** there was no answer, the status wasn't 2xx or 304, or the page has lost all its words or newly says something like "page not found".
- **It brought the wrong page:** one that newly says something like "buy this domain", is an unfamiliar page on another site, has drifted by 50% or more, or is what three or more different pages have all become. Until a link has an approved version, any page on another site than its cited address is unfamiliar, with or without words. If the approved version has no words and wasn't at a home page (an address whose path is just `/`), a wordless page at one is the wrong page too. It's listed as "Sold or moved", unless it's collapsed.

A link with no approved version is **in doubt** once it brings a wrong page that's for sale or on another site, collapsed or not. That's so even if a later line counts instead, or the file is read late. Such a line earns no strike, so the link may stay `unapproved` until its next fetch. From then on, a page that would otherwise be sound is a wrong page too, and is listed as "Perhaps sold". Only approving the link by its address ends the doubt. A failed fetch or a disguised error page raises none, wherever it is.

A strike makes a link suspect. Two failures in a row condemn it, and so do two wrong pages. A sound fetch, an approval or a vouch clears it. A host is down if a crawl tried three or more of its addresses, and each got no answer or a 5xx. Its condemned links make one repair.

A crawl gives a link one strike at most, for its latest fetch. Before that, any new page or 304 in the crawl that would earn no strike clears the link's strikes, so a good answer parts two failures.

Once a collapse has been found, no failed fetch lets any of its links out of it. One that has no strike yet is passed over by `approve --new`, and is "Collapsed" when it next brings that page.

## Unchanged pages
A line with status 304 and no `error` says that the page hasn't changed since the crawler last received it. It counts as another fetch of the last page before it, and any `text` is ignored. So it clears a good link's failures, even if they had condemned it, while a wrong page or a disguised error page earns another strike. It shows that its host is up, and `show` and `approve` treat it as they would the page. Among lines with the same address and time, a page beats a 304, and a 304 beats a failure. [Two kinds of 304](#limits) are skipped.

## Vouching
An editor can vouch for a link that's listed as "Blocked" or "Drifted", if its latest fetch found that problem and it isn't in doubt. The date is 0 to 366 days after the UTC day of that fetch. A link with a vouch and no strike is `vouched`, and vouching for it again replaces the name and the date.

A vouch excuses the one kind of problem that it was given for: a 401, 403 or 429, or else drift of 50% to 89% in a page with no other problem. Such a fetch counts as sound, and any other is judged as usual. The vouch ends with:

- the first fetch dated after its date, in UTC, which is judged as usual. Today's date plays no part.
- a wrong page that it doesn't excuse, or two failures in a row.
- `unvouch`. If the vouch was excusing the latest fetch, and that page hasn't been approved since, the fetch earns its one strike.
- doubt. If the crawl that raises it has no new fetch of the link, that's just like `unvouch`.

## What's proved
The proofs start from the citations and the crawl as they were read, and hold for any ledger that loads. Reading those files, and writing the ledger and reading it back, are only tested.

These rules are about the fetches that are recorded. If a crawl has several lines for one address, only the latest is recorded. The others earn no strike, but they may clear strikes or raise doubt, as the rules below say. A line that's older than what an earlier run recorded clears none.

**Strikes**
- A failed fetch that earns a strike condemns a link exactly when the fetch before it has a strike for failing too. A wrong page does so exactly when there has been another since the link was last sound, approved or vouched for. So four strikes in a row, of any kinds, always do.
- No run condemns a link that had no strike.
- A fetch that's no newer than the last one recorded changes nothing but the page that later 304s stand for, unless it raises doubt.
- If a new page or 304 before a crawl's latest fetch is just the approved version, it clears the link's strikes first, so that fetch doesn't condemn it. No line clears them unless it's new, and the rules below allow it to be sound. That other good pages do clear them, and that one after a sale or in a collapse doesn't, are only tested.
- A link that's missing from a crawl is left exactly as it was. `cite` changes no link, and `report`, `list` and `show` save nothing.
- A condemned link stays so until it brings a page or a 304 that's judged sound, or an editor names it in `approve` or `vouch`.

**Judging a page**
- Drift is the share of two profiles' words that they don't have in common, and the drift that's recorded is measured from the approved version. A profile has the page's 64 most frequent telling words, or all of them if there are fewer. If an older ledger's profile was [cut short](#limits), only as many of the other's words are compared. Splitting text into words, which words are telling, and bringing an older profile up to date are only tested.
- A page that's just as it was approved is sound. One that newly says that it's for sale never is, and nor is one that has drifted by 50% or more, or by 90% or more under a vouch for drift. Nor is a wordless home page, if the approved version wasn't at one.
- Once a link has an approved version, a page counts as a failed fetch, a wrong page or sound by the rules above, and a move is judged from that version and not from the cited address.
- Before that, a page that says it's for sale is a wrong page, and otherwise one that reads like an error page is a failed fetch. Any other page on the link's own site is sound, unless it's found to have collapsed or the link is in doubt.
- If a link with no approved version brings a page on another site, that counts as a wrong page, or as a failed fetch if it reads like an error page.
- Finding the phrases, following redirects, telling one site from another or a home page from any other, finding collapses and outages, and keeping a collapse through failed fetches are only tested.

**304s**
- A crawl keeps each address's latest fetch, which only gives way to an accepted 304 that beats it: one that's later, or that ties with a failure. A page that gives way can still raise doubt or clear strikes.
- A 304 only ever counts as a fetch of the link's last page before it, and only if it ends where that page did. The rules for strikes, pages, doubt and vouches hold for a 304 as they do for that page.
- A fetch with no answer or an error status never costs a link its last page. A disguised error page does take its place.
- If a good page is followed by two fetches with no answer or an error status, recording a 304 makes the link sound again, and the next such fetch doesn't condemn it. That's so long as the page hasn't since been found to have collapsed.
- The handling of 304s changes nothing in a crawl that has none.
- That every 304 counts that should, the warnings, and that a crawl changes nothing when it's read again are only tested.

**Doubt**
- A new link isn't in doubt. A crawl puts it in doubt exactly when it has no approved version, and any of the crawl's pages for it is for sale, or is on another site and isn't an error page. That page needn't be the latest, or new.
- Until an editor approves it by its address, no run ends a link's doubt, gives it an approved version or clears its strikes, and each new fetch earns it one.
- Doubt turns a page that would be sound into one that's "perhaps sold", and changes no other finding. The rules for strikes above hold, in doubt or not.
- Which of an older ledger's links start out in doubt is only tested.

**Approvals**
- No command but `approve` saves a change to any link's approved version. It approves each link that's named, as it was last fetched, and leaves the others alone.
- `approve --new` never replaces a version. It only takes cited links that have no version, no strike, no vouch, no doubt and a page on their own site. That it takes all of them apart from a collapse, and what needs `--force`, are only tested.

**Vouches**
- A new fetch with a problem goes without a strike exactly when it's the kind that the link's vouch was given for, and is dated no later than the vouch.
- No command but `vouch` begins or changes a vouch. A crawl ends one exactly when it raises doubt, or its new fetch is too late, earns a strike for a wrong page or condemns the link. Missed crawls, `cite` and `approve` leave it alone.
- `vouch` only takes a link and a date that the rules above allow, and a link in doubt never has a vouch.
- `vouch` and `unvouch` change only the links that are named, and never an approved version or a remembered collapse.
- `unvouch` leaves a link's strikes alone, unless it has none and its latest fetch has the excused problem. That earns exactly one, so it never condemns a link.
- That the two commands take every link that they should, what they print, and that a remembered collapse is noticed again are only tested.

**The repair list**
- Every condemned link that's cited has one repair, by its address or by its host if that's down. Nothing else has one.
- A repair's readers are the sum over the pages that cite its links, and each page counts once.
- The short list is in order of readership, and as long as `--top` allows. No repair is repeated, or left off for a less read one.
- `report` prints that list, and `check` prints it for the ledger that it saved. Each entry begins with its rank, its subject and its readers. The rest of the wording, the order of ties, and what `list` and `show` print are only tested.

A ledger is checked as it's loaded: every cited link has to have a record, a sound one no strikes, and one that's condemned or in doubt no vouch. Tests also cover crashes and runs at the same time, and compare a link's history and the whole repair list with simple models.

## Limits
The phrases are English, so in other languages an error page shows up as drift or a collapse. Only the common words of English, Spanish, French and German are left out of a profile. In any other language, two unrelated pages can share enough of them to stay under 50% drift, so a sold domain can pass as sound. Those four are left out of every page, so English loses a few words too, such as "war" and "son". A profile can't see a small change that matters, such as a new phone number. `--by` is recorded and not verified: anyone who can write to the data folder is an editor.

Until a link has an approved version, a crawl can't tell a sold domain from an honest move or a link shortener, so all of them are listed as "Sold or moved". Look at the page, and if it's the right one, approve it by its address. A domain that was sold before its first approval, and serves the buyer's page without a redirect, can still pass as `unapproved` if no crawl found it for sale or on another site.

- A vouch can hide a real change of the kind that it excuses, such as a page that's withdrawn behind a 403, or one that now says something else in many of the same words.
- A blocked link in doubt stays listed. It can't be vouched for, and has no page to approve until the crawler gets in.
- A wordless page that moves within its site stays sound, unless it's collapsed or goes to a home page from elsewhere. So a removed PDF is missed if it redirects to a wordless `/index.html` or `/documents/`.
- An older ledger's full profile is cut short by the loss of its Spanish, French and German common words, so drift from it goes by fewer than 64 words until the link is approved again. If it had no others, only a move to another site or a phrase can show a change.
- Only a crawl's latest fetches can find a collapse. A page that a failure follows in the same crawl doesn't complete one.
- Doubt is only for a link with no approved version, so a sale whose file is read after `approve --new` has taken the link doesn't undo that.
- `check` holds all of a crawl's pages in memory, even those that a later line replaces.
- A link with no approved version isn't compared with its first fetch, so its page can be replaced, or lose all its words, without a strike.
- A host is down by its final statuses, even after redirects to other sites. So a link shortener is down if all its targets are.
- An error phrase doesn't count within 10% drift of the approved version, so very long menus can hide an error page.
- A 304 that would be a link's newest fetch is skipped if no crawl has brought a page for that link, or if it ends, after any redirects, at another address than the last page did. The crawl is read as if the line weren't there, the exit code is 1, and a warning gives the address. Have the crawler fetch it in full. That's also needed for a page that was only received before its link was first cited, or that an older ledger has lost to a failed fetch.
- A 304 is taken on trust. If the crawl that brought a changed page is never read, later 304s stand for the page before it. And a 304 that's read after a later failure doesn't clear it, so read crawls in order.
- A non-ASCII host doesn't match its `xn--` form. A redirect from one to the other leads to another site, and a crawl that respells the cited address misses the link.
- A ledger from before doubt was recorded only has each link's latest fetch and its problem. If failed fetches or a sound page have already replaced a sale or a move there, the link isn't in doubt.

These bugs are known, and [REVIEWS.md](REVIEWS.md) has an input for each:

- A redirect with extra or missing slashes, such as `https:///a.example/` or `https:/y`, is taken for a failed fetch, though a browser follows it. So is a relative one such as `2026-12-01T10:00`, which only looks as if it has a scheme.
- A redirect that begins with a control character is taken for a path on the same site, which can hide a move to another.
- "NAME is for sale" isn't seen if the domain has a non-ASCII letter, so that parked domain can be approved in bulk.
- A citation and a crawl don't match if their hosts differ in the case of a non-ASCII letter, so that link is never fetched or listed.
- A phrase is found across sentences, so "Print this page. Not found what you need?" is taken for an error page.
- A host that was down for one crawl, and has answered since, is named as down again if the link that answered then times out.
