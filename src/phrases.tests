fn prose_of(text: Str) -> Prose { Prose.of(words.split(text)) }

expect prose_of("Sorry! That PAGE\n doesn’t exist.").error_phrases() == ["page doesn't exist"]
expect prose_of("Homepage not found useful? Error 4040.").error_phrases().is_empty()
expect prose_of("Floods.org is for sale").sale_phrases(["floods.org"]) == ["floods.org is for sale"]
expect prose_of("If your house is for sale").sale_phrases(["floods.org"]).is_empty()
