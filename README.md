# linkrot

An outside link can go bad while it still seems to work. linkrot compares each crawl of your links with the version of each page that an editor approved. It catches dead links, error pages that claim success, sold domains, gradual drift, many addresses collapsing onto one page and whole hosts being down. Editors get a short repair list, with the most read first. It reads your crawler's files, and fetches nothing itself.

## Try it
Run these in this folder. They build the tool, give it the links to watch, approve what the first crawl found, and check two more crawls.

    stet release -o out/linkrot
    export PATH="$PWD/out:$PATH"
    linkrot cite example/citations.csv
    linkrot check example/week1.jsonl
    linkrot approve --new --by Ann
    linkrot check example/week2.jsonl
    linkrot check example/week3.jsonl

The last command prints [this list](example/week3.out), which begins:

    Crawl: 10 recorded.

    1. https://debtline.example/advice (31,000 readers)
       Domain for sale: it says "debtline.example is for sale"
       Cited on /money-worries
    2. https://tenants.example/deposits (19,000 readers)
       Collapsed: 3 pages have become the one at https://tenants.example/
       Cited on /renting
    3. https://warmhomes.example/scheme (12,500 readers)
       Drifted: 76% different from the approved version
       Cited on /heating-costs

For each repair, either mend the citing page and `cite` the new list, or look at the change and accept it:

    linkrot show https://warmhomes.example/scheme
    linkrot approve --by Ann https://warmhomes.example/scheme

## Commands
| Command | What it does |
|-|-|
| `cite FILE` | Replaces the list of links to watch. |
| `check FILE [--top N]` | Records a crawl (`-` for standard input), and prints the repair list. |
| `report [--top N]` | Prints the 20 most read repairs, or the top N. |
| `list STATE` | Lists the links that are `condemned`, `suspect`, `unfetched`, `unapproved`, `vouched` or `sound`. |
| `show URL` | Compares a link's latest fetch with its approved version. |
| `approve --by NAME URL...` | Approves pages as they were last fetched. An error page or a parked domain needs `--force`. |
| `approve --by NAME --new` | Approves the `unapproved` links, apart from any that's in doubt or part of a collapse. |
| `vouch --by NAME --until YYYY-MM-DD URL...` | Sets aside links that block the crawler or keep changing. |
| `unvouch URL...` | Withdraws the links' vouches. |

The tool keeps its ledger in `linkrot-data/`, or the folder that `--data` names. It exits with 0 when the work was done, even if there are repairs, with 1 when it skipped lines of input, and with 2 when it failed. After 101 or 141 the output was lost, but any change was saved.

**Citations** are CSV with the columns `page` (one of yours), `url` (an outside link on it) and `readers` (of your page). A link's readers are the sum over the pages that cite it.

**A crawl** has a JSON object on each line. Other fields are ignored.

| Field | What it holds |
|-|-|
| `url` | The address as it's cited. |
| `fetched` | The time, as in `2026-12-07T02:00:00Z`. |
| `status` or `error` | The final HTTP status, or why there was no answer. Status 0 also means no answer. |
| `redirects` | The locations that were followed, if any, in order. |
| `text` | The page's main text, if any, without markup. Leave out menus, since they hide drift. |

## How a link is judged
A page's **profile** is its 64 most frequent words, apart from numbers and common words. **Drift** is the share of two profiles' words that they don't have in common, counting repeats.

A crawl gives a link one **strike** at most, for its latest fetch, in one of two ways:
- **The fetch failed.** There was no answer, the status wasn't 2xx or 304, or the page has lost all its words or newly says something like "page not found".
- **It brought the wrong page.** The page newly says something like "buy this domain", is an unfamiliar page on another site, or has drifted by 50% or more. Or it has **collapsed**, which means that three or more different pages have become one.

One strike makes a link suspect. Two failures in a row condemn it to the repair list, and so do two wrong pages. A sound fetch, an approval or a vouch clears its strikes. A host is down if a crawl tried three or more of its addresses and each gave no answer or a 5xx, and then its links make one repair.

A link with no approved version is **in doubt** once any crawl finds it for sale or on another site. Even its sound pages are then wrong, and are listed as "Perhaps sold", until an editor approves it by its address.

**Status 304** counts as another fetch of the last page that the crawler received. So it clears a good link, and confirms a bad one.

**A vouch** is for a link that's listed as "Blocked" (status 401, 403 or 429) or "Drifted" (50% to 89%), and isn't in doubt. It excuses that one kind of problem for up to 366 days from the latest fetch. It ends early on any other wrong page, two failures in a row or doubt.

[NOTES.md](NOTES.md) has the finer rules.

## What's proved
The proofs start from the citations and the crawl as they were read, and hold for any ledger that loads.

- No run condemns a link that had no strike. It takes two failures in a row or two wrong pages, and four strikes in a row of any kinds always do it.
- A condemned link stays so until it brings a page or a 304 that's judged sound, or an editor approves it or vouches for it.
- A link that's missing from a crawl is left as it was, and no fetch is recorded twice. `cite` changes no link, and `report`, `list` and `show` save nothing.
- A profile has a page's most frequent words, and drift is measured from the approved version's.
- A page that's just as it was approved is sound. A page that's newly for sale never is, and nor is one that has drifted by 50% or more, or by 90% under a vouch for drift.
- Only `approve` changes an approved version. `approve --new` never replaces one, and never takes a link that has a strike, has a vouch, is in doubt or leads to another site.
- A crawl puts a link in doubt exactly when it has no approved version, and the crawl has a page for it that's for sale, or that's on another site and isn't an error page. Only approving the link by its address ends that.
- A 304 only ever stands for the link's last page, and only if it ends where that page did. No fetch with an error status or no answer costs a link that page.
- A vouch excuses only its own kind of problem, and only up to its date. Only `vouch` begins or lengthens one, and `unvouch` never condemns a link.
- Every condemned link that's cited has one repair, and nothing else does. A repair counts each citing page's readers once, and none is left off the printed list for a less read one.

## What's only tested
- Reading citations and crawls, and saving the ledger, are only tested. The tests include crashes and runs at the same time.
- So are splitting text into words, leaving out the common ones, finding phrases, following redirects, and telling one site from another.
- So are finding collapses and outages, and keeping a collapse through failed fetches.
- That every 304 counts that should, that every good answer earlier in a crawl clears strikes, and that reading a crawl again changes nothing are only tested.
- That `approve`, `vouch` and `unvouch` take every link that they should, and what needs `--force`, are only tested.
- So are the warnings, most of the wording, the order of ties, and what `list` and `show` print.
- So is bringing a ledger from an earlier release up to date.

## Limits and known bugs
### A bad link can pass as good
- The error and sale phrases are English, and few. `approve --new` takes a first page that says only "Not Found" or "Just a moment".
- Only the common words of English, Spanish, French and German are left out. In other languages, a sold domain can share enough of them to stay under 50% drift.
- A profile misses a small change, such as a new phone number, or a copy of the page on another site with a few casino words added. Very long menus can hide an error page.
- Before its first approval, a link's page can be replaced or lose its words without a strike. So `approve --new` takes a sold domain that no crawl saw for sale or elsewhere, and a subdomain that redirects to its hosting company. A sale that's read after the approval doesn't undo it.
- `approve` takes the latest fetch, even if a crawl has come since you ran `show`.
- A link that's cited again with `https` for `http` is a new link, with no history.
- A removed PDF is missed if it redirects to a wordless page on its site, such as `/index.html`, unless that's the home page or a collapse.
- A vouch can hide a real change of its own kind, such as a page that's withdrawn behind a 403. A link is listed as just "Blocked" even if its 403 follows a redirect to another site, or an approved page's sale.
- A 304 is taken on trust. If the line that brought a changed page is never read, later 304s stand for the page before it.
- Weeks of failures in one file are one strike. A page that a failure follows in its crawl doesn't complete a collapse.
- **Bug:** A redirect that begins with a control character is taken for a path, which can hide a move to another site.
- **Bug:** "münchen.example is for sale" isn't seen, as the name has a non-ASCII letter, so that domain can be approved in bulk.

### A good link can be listed
- Until a link is approved, an honest move or a link shortener is listed as "Sold or moved". Look at the page, and approve it by its address.
- Two failures a second apart condemn a link, if they're in two files. A 304 between them doesn't help if it's read late, or ends at another address than the last page, and there may be no warning.
- Links that are no longer cited still count toward a collapse, so one guide that has had three addresses can be "Collapsed".
- The approved text three times over is "Drifted: 50%", though `show` gives no word as lost or gained.
- **Bug:** A redirect such as `https:///a.example/`, `https:/y` or `2026-12-01T10:00` is a failed fetch, though a browser follows it.
- **Bug:** A phrase is found across sentences, so "Print this page. Not found what you need?" is an error page.

### A link stays listed, or is described wrongly
- A blocked link that's in doubt can be neither vouched for nor approved until the crawler gets in. Status 999, which some sites give to crawlers, is "Dead", so nobody can vouch for it.
- An error page in another language shows up as drift or a collapse.
- A host is down by its final statuses, so a link shortener is down if all its targets are.
- "Whole host down" stays listed after one link answers, until the others are fetched. One that then fails by itself becomes a separate repair.
- **Bug:** A host that has answered since it was down is named as down again, if the link that answered times out.

### A crawl's line isn't counted
- A 304 is skipped, with a warning, if no page is on record for its link, or that page was at another address. Have the crawler fetch it in full. If a redirect has a new session id each time, every 304 is skipped.
- A non-ASCII host doesn't match its `xn--` form. A crawl that respells it misses the link, and a redirect between the two leads to another site.
- **Bug:** `Österreich.example` doesn't match `österreich.example`, so a link that's cited as one and crawled as the other is never listed.

### The ledger
- `--by` isn't verified, so anyone who can write to the data folder is an editor.
- A run holds the ledger and all of a crawl's pages in memory. 100,000 links can take 2 GB.
- A ledger from an earlier release may have forgotten a sale, which then raises no doubt, or lost a last page, which has to be fetched in full.
- Its full profiles lose their Spanish, French and German common words, so drift goes by fewer words until the link is approved again. If none are left, only a phrase or a move shows a change.

## Finding your way in the code
`check` reads a crawl in `crawl.stet`, settles its 304s in `unchanged.stet`, looks at all the links in `survey.stet`, and takes in each link's share in `intake.stet`. Those are in src/, along with these folders:
- `specs/` has the terms that the claims are stated in, and `proofs/` has the longer proofs. None of that runs.
- `older/` has what only a ledger from an earlier release needs.
- `tests/` has each rule's tests and its model, by subject. A module's own tests are beside it.
