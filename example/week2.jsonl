{"url": "https://floodhelp.example/kit", "fetched": "2026-12-14T02:00:00Z", "status": 200, "text": "Prepare a flood kit. Pack a torch, batteries, bottled water, medicines and insurance papers, and keep the kit upstairs."}
{"url": "https://debtline.example/advice", "fetched": "2026-12-14T02:00:00Z", "status": 200, "text": "debtline.example is for sale. Make an offer today."}
{"url": "https://carers.example/grants", "fetched": "2026-12-14T02:00:00Z", "status": 200, "text": "Sorry, page not found. Try our search."}
{"url": "https://warmhomes.example/scheme", "fetched": "2026-12-14T02:00:00Z", "status": 200, "text": "Discount insulation for homeowners. Our finance scheme covers lofts, windows and conservatories."}
{"url": "https://tenants.example/deposits", "fetched": "2026-12-14T02:00:00Z", "status": 200, "redirects": ["/"], "text": "Welcome to our new website."}
{"url": "https://tenants.example/repairs", "fetched": "2026-12-14T02:00:00Z", "status": 200, "redirects": ["/"], "text": "Welcome to our new website."}
{"url": "https://tenants.example/eviction", "fetched": "2026-12-14T02:00:00Z", "status": 200, "redirects": ["/"], "text": "Welcome to our new website."}
{"url": "https://buses.example/times", "fetched": "2026-12-14T02:00:00Z", "error": "connection refused"}
{"url": "https://buses.example/fares", "fetched": "2026-12-14T02:00:00Z", "error": "connection refused"}
{"url": "https://buses.example/passes", "fetched": "2026-12-14T02:00:00Z", "error": "connection refused"}
