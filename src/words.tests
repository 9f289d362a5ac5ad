expect split("Flood-risk: CHECK yours, in 2027!")
  == ["flood", "risk", "check", "yours", "in", "2027"]

expect split(" \n… ").is_empty()
expect split("CAFE\u{301}\u{a0}Straße") == split("café strasse")
expect split("बाढ़ चेतावनी").size == 2
expect split("洪水警報。雨") == ["洪水", "水警", "警報", "雨"]

expect is_telling("flood") and is_telling("p60")
expect not is_telling("9f".repeat(16))
expect not is_telling("the") and not is_telling("2027") and not is_telling("s")
expect ["car", "bin", "eu", "sea"].all(word => is_telling(word))
