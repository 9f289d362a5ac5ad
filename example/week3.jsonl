{"url": "https://floodhelp.example/kit", "fetched": "2026-12-21T02:00:00Z", "status": 503}
{"url": "https://debtline.example/advice", "fetched": "2026-12-21T02:00:00Z", "status": 200, "text": "debtline.example is for sale. Make an offer today."}
{"url": "https://carers.example/grants", "fetched": "2026-12-21T02:00:00Z", "status": 200, "text": "Sorry, page not found. Try our search."}
{"url": "https://warmhomes.example/scheme", "fetched": "2026-12-21T02:00:00Z", "status": 200, "text": "Discount conservatories for homeowners. Our finance covers windows, doors and lofts."}
{"url": "https://tenants.example/deposits", "fetched": "2026-12-21T02:00:00Z", "status": 200, "redirects": ["/"], "text": "Welcome to our new website."}
{"url": "https://tenants.example/repairs", "fetched": "2026-12-21T02:00:00Z", "status": 200, "redirects": ["/"], "text": "Welcome to our new website."}
{"url": "https://tenants.example/eviction", "fetched": "2026-12-21T02:00:00Z", "status": 200, "redirects": ["/"], "text": "Welcome to our new website."}
{"url": "https://buses.example/times", "fetched": "2026-12-21T02:00:00Z", "error": "connection refused"}
{"url": "https://buses.example/fares", "fetched": "2026-12-21T02:00:00Z", "error": "connection refused"}
{"url": "https://buses.example/passes", "fetched": "2026-12-21T02:00:00Z", "error": "connection refused"}
