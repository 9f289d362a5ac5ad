{"cited":{"https://a.org/1":{"/p":9},"https://a.org/2":{"/p":9},"https://a.org/3":{"/p":9},"https://b.org/":{"/p":9},"https://c.org/":{"/p":9},"https://d.org/":{"/p":9}},"links":{"https://a.org/1":{"latest":{"at":"2026-12-01T00:00:00.000Z","outcome":{"page":{"landing":"https://a.org/","profile":{"stet_version":2,"counts":{"welcome":1},"is_cut_short":false},"fingerprint":"e7f16f1feef5b29f","error_phrases":[],"sale_phrases":[]}}},"strikes":{"failures":0,"wrong_pages":0,"standing":"sound"},"was_in_doubt":false,"page_source":"latest"},"https://a.org/2":{"latest":{"at":"2026-12-03T00:00:00.000Z","outcome":{"failed":{"bad_status":404}}},"strikes":{"failures":1,"wrong_pages":0,"since":"2026-12-03T00:00:00.000Z","standing":{"suspect":{"dead":{"bad_status":404}}}},"held_spot":{"landing":"https://a.org/","fingerprint":"e7f16f1feef5b29f"},"was_in_doubt":false,"page_source":{"earlier":{"at":"2026-12-01T00:00:00.000Z","outcome":{"page":{"landing":"https://a.org/","profile":{"stet_version":2,"counts":{"welcome":1},"is_cut_short":false},"fingerprint":"e7f16f1feef5b29f","error_phrases":[],"sale_phrases":[]}}}}},"https://a.org/3":{"latest":{"at":"2026-12-03T00:00:00.000Z","outcome":{"failed":{"no_answer":"status 0"}}},"strikes":{"failures":1,"wrong_pages":1,"since":"2026-12-02T00:00:00.000Z","standing":{"suspect":{"dead":{"no_answer":"status 0"}}}},"interrupted_collapse":{"pages":3,"landing":"https://a.org/","fingerprint":"e7f16f1feef5b29f"},"held_spot":{"landing":"https://a.org/","fingerprint":"e7f16f1feef5b29f"},"was_in_doubt":false,"page_source":{"earlier":{"at":"2026-12-02T00:00:00.000Z","outcome":{"page":{"landing":"https://a.org/","profile":{"stet_version":2,"counts":{"welcome":1},"is_cut_short":false},"fingerprint":"e7f16f1feef5b29f","error_phrases":[],"sale_phrases":[]}}}}},"https://b.org/":{"latest":{"at":"2026-12-01T00:00:00.000Z","outcome":{"page":{"landing":"https://win.bet/","profile":{"stet_version":2,"counts":{"slots":1},"is_cut_short":false},"fingerprint":"eb43ebbcc76bdce0","error_phrases":[],"sale_phrases":[]}}},"strikes":{"failures":0,"wrong_pages":1,"since":"2026-12-01T00:00:00.000Z","standing":{"suspect":{"other_site":"win.bet"}}},"was_in_doubt":true,"page_source":"latest"},"https://c.org/":{"latest":{"at":"2026-12-01T00:00:00.000Z","outcome":{"failed":{"bad_status":403}}},"strikes":{"failures":0,"wrong_pages":0,"standing":"sound"},"vouch":{"excuse":"blocked","editor":"Ann","until":"2026-12-31"},"was_in_doubt":false,"page_source":"nowhere"},"https://d.org/":{"approval":{"page":{"landing":"https://d.org/","profile":{"stet_version":2,"counts":{"advice":1},"is_cut_short":false},"fingerprint":"149a0f44eafc48c1","error_phrases":[],"sale_phrases":[]},"editor":"Ann","at":"2027-01-08T19:54:59.384403Z"},"latest":{"at":"2026-12-02T00:00:00.000Z","outcome":{"page":{"landing":"https://d.org/","profile":{"stet_version":2,"counts":{"advice":1},"is_cut_short":false},"fingerprint":"149a0f44eafc48c1","error_phrases":[],"sale_phrases":[]}},"unchanged_since":"2026-12-01T00:00:00.000Z"},"strikes":{"failures":0,"wrong_pages":0,"standing":"sound"},"was_in_doubt":false,"page_source":"latest"}}}