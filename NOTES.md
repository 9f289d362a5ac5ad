# Notes

## Open questions
- **What does the crawler write?** SPEC.md gives no format, so README.md defines one. Each line needs the time of its fetch, which is how a crawl that's read twice is told from a second failure.
- **Where does readership come from?** Taken to be a list of the citing pages and their readers, which is given apart from the crawls.
- **Does citing a link approve it?** Taken as no: by its first crawl a page may already have rotted. Until an editor approves a version, a link is checked for everything but drift.
- **How many failed fetches condemn a link?** SPEC.md only rules out one. Taken as two in a row.

## Rules that must always hold
1. One failed fetch never condemns a link, even if its crawl is read twice.
2. A link that's missing from a crawl gains no strike, and loses none.
3. Drift is always measured from the last approved version, so small changes add up.
4. Only an editor's approval replaces that version, however many runs go by.
5. A link that keeps failing reaches the repair list, and stays until it's seen to be sound, is approved or is no longer cited.
6. The repair list puts the most read first, and never drops a repair in favor of one that's less read.
