Crawl: 10 recorded.

1. https://debtline.example/advice (31,000 readers)
   Domain for sale: it says "debtline.example is for sale"
   Cited on /money-worries
2. https://tenants.example/deposits (19,000 readers)
   Collapsed: 3 pages have become the one at https://tenants.example/
   Cited on /renting
3. https://warmhomes.example/scheme (12,500 readers)
   Drifted: 76% different from the approved version
   Cited on /heating-costs
4. https://carers.example/grants (8,400 readers)
   Disguised error page: it says "page not found"
   Cited on /caring
5. buses.example (4,300 readers)
   Whole host down: no answer (connection refused)
   Cited on /transport
6. https://tenants.example/repairs (2,100 readers)
   Collapsed: 3 pages have become the one at https://tenants.example/
   Cited on /housing-repairs
7. https://tenants.example/eviction (1,700 readers)
   Collapsed: 3 pages have become the one at https://tenants.example/
   Cited on /eviction

10 links: 9 condemned, 1 suspect.
