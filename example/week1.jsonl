{"url": "https://floodhelp.example/kit", "fetched": "2026-12-07T02:00:00Z", "status": 200, "text": "Prepare a flood kit. Pack a torch, batteries, bottled water, medicines and insurance papers, and keep the kit upstairs."}
{"url": "https://debtline.example/advice", "fetched": "2026-12-07T02:00:00Z", "status": 200, "text": "Free, confidential debt advice. Talk to an adviser about arrears, budgeting and repayment plans."}
{"url": "https://carers.example/grants", "fetched": "2026-12-07T02:00:00Z", "status": 200, "text": "Grants for unpaid carers. Apply for help with respite breaks, equipment and travel costs."}
{"url": "https://warmhomes.example/scheme", "fetched": "2026-12-07T02:00:00Z", "status": 200, "text": "Free insulation for pensioners. The council scheme covers lofts, walls and boilers."}
{"url": "https://tenants.example/deposits", "fetched": "2026-12-07T02:00:00Z", "status": 200, "text": "Your landlord must protect your deposit within thirty days."}
{"url": "https://tenants.example/repairs", "fetched": "2026-12-07T02:00:00Z", "status": 200, "text": "Report damp, leaks and broken heating to your landlord in writing."}
{"url": "https://tenants.example/eviction", "fetched": "2026-12-07T02:00:00Z", "status": 200, "text": "An eviction needs proper notice and a court order."}
{"url": "https://buses.example/times", "fetched": "2026-12-07T02:00:00Z", "status": 200, "text": "Bus timetables for every route."}
{"url": "https://buses.example/fares", "fetched": "2026-12-07T02:00:00Z", "status": 200, "text": "Single, return and weekly fares."}
{"url": "https://buses.example/passes", "fetched": "2026-12-07T02:00:00Z", "status": 200, "text": "Apply for a free travel pass."}
