{"cited":{"https://debtline.example/advice":{"/money-worries":31000},"https://bank.example/accounts":{"/banking":24000},"https://council.example/news":{"/local":18000},"https://rail.example/times":{"/travel":9000},"https://events.example/diary":{"/days-out":6000},"https://clinic.example/hours":{"/health":3000},"https://library.example/join":{"/reading":900}},"links":{"https://debtline.example/advice":{"latest":{"at":"2026-11-16T02:00:00.000Z","outcome":{"failed":{"bad_status":403}}},"strikes":{"failures":2,"wrong_pages":1,"since":"2026-11-02T02:00:00.000Z","standing":{"condemned":{"dead":{"bad_status":403}}}},"was_in_doubt":true},"https://bank.example/accounts":{"latest":{"at":"2026-11-16T02:00:00.000Z","outcome":{"failed":{"bad_status":403}}},"strikes":{"failures":3,"wrong_pages":0,"since":"2026-11-02T02:00:00.000Z","standing":{"condemned":{"dead":{"bad_status":403}}}},"was_in_doubt":false},"https://council.example/news":{"approval":{"page":{"landing":"https://council.example/news","profile":{"counts":{"council":1,"parking":1,"repairs":1,"bridge":1,"school":1,"meals":1,"fees":1,"news":1}},"fingerprint":"659a83eb84f2ca7f","error_phrases":[],"sale_phrases":[]},"editor":"Ann","at":"2027-01-08T13:39:54.285554Z"},"latest":{"at":"2026-11-16T02:00:00.000Z","outcome":{"page":{"landing":"https://council.example/news","profile":{"counts":{"planting":1,"swimming":1,"council":1,"elected":1,"mayor":1,"news":1,"pool":1,"tree":1}},"fingerprint":"0b93cb8aface2673","error_phrases":[],"sale_phrases":[]}}},"strikes":{"failures":0,"wrong_pages":2,"since":"2026-11-09T02:00:00.000Z","standing":{"condemned":{"drifted":75}}},"was_in_doubt":false},"https://rail.example/times":{"approval":{"page":{"landing":"https://rail.example/times","profile":{"counts":{"engineering":1,"fares":1,"times":1,"train":1,"works":1}},"fingerprint":"12ba1e317a900967","error_phrases":[],"sale_phrases":[]},"editor":"Ann","at":"2027-01-08T13:39:54.285554Z"},"latest":{"at":"2026-11-16T02:00:00.000Z","outcome":{"failed":{"bad_status":429}}},"strikes":{"failures":2,"wrong_pages":0,"since":"2026-11-09T02:00:00.000Z","standing":{"condemned":{"dead":{"bad_status":429}}}},"was_in_doubt":false},"https://events.example/diary":{"approval":{"page":{"landing":"https://events.example/diary","profile":{"counts":{"concert":1,"lantern":1,"autumn":1,"events":1,"parade":1,"choir":1,"diary":1,"fair":1}},"fingerprint":"8a299223247dbc09","error_phrases":[],"sale_phrases":[]},"editor":"Ann","at":"2027-01-08T13:39:54.285554Z"},"latest":{"at":"2026-11-16T02:00:00.000Z","outcome":{"page":{"landing":"https://events.example/diary","profile":{"counts":{"service":1,"skating":1,"events":1,"market":1,"winter":1,"carol":1,"diary":1,"rink":1}},"fingerprint":"6c5dea933bad419f","error_phrases":[],"sale_phrases":[]}}},"strikes":{"failures":0,"wrong_pages":2,"since":"2026-11-09T02:00:00.000Z","standing":{"condemned":{"drifted":75}}},"was_in_doubt":false},"https://clinic.example/hours":{"approval":{"page":{"landing":"https://clinic.example/hours","profile":{"counts":{"vaccinations":1,"opening":1,"weekday":1,"clinic":1,"hours":1}},"fingerprint":"86bbf0f7466e5554","error_phrases":[],"sale_phrases":[]},"editor":"Ann","at":"2027-01-08T13:39:54.285554Z"},"latest":{"at":"2026-11-16T02:00:00.000Z","outcome":{"failed":{"bad_status":403}}},"strikes":{"failures":2,"wrong_pages":0,"since":"2026-11-09T02:00:00.000Z","standing":{"condemned":{"dead":{"bad_status":403}}}},"was_in_doubt":false},"https://library.example/join":{"latest":{"at":"2026-11-16T02:00:00.000Z","outcome":{"failed":{"bad_status":403}}},"strikes":{"failures":3,"wrong_pages":0,"since":"2026-11-02T02:00:00.000Z","standing":{"condemned":{"dead":{"bad_status":403}}}},"was_in_doubt":false}}}
