// Pages in Spanish, French and German, whose common words don't count.
import server/scenarios
import ../diagnosis { diagnose }
import ../main { crawl_flood, flood, output_of, with_tool }
import ../profile { drift }
import ../samples { Language, casino_text, crawl_line, flood_text, page_of }
import ./older_forms { as_approved_earlier }

const spanish_grants = "El programa de ayudas del ayuntamiento cubre el aislamiento de las "
  + "viviendas de los pensionistas. La solicitud se presenta en la oficina de la ciudad o en la "
  + "sede de la red, y el plazo es de un mes."

const spanish_casino = "El casino de moda te ofrece el mejor bono de bienvenida de la red. La "
  + "ruleta y el póquer se juegan en la sala de los campeones o en la mesa de las estrellas, y el "
  + "premio es de un millón."

test "a Spanish page that becomes a Spanish casino on another site is listed" with scenarios {
  with_tool(() => {
    crawl_flood(1, 200, spanish_grants)
    _ = output_of("approve --by Ann --new")
    for today in [2, 3] {
      _ = output_of("check -", crawl_line(flood, today, 200, spanish_casino, ["https://win.bet/"]))
    }

    expect output_of("list condemned")
      == "9,500  {flood}  Sold or moved: it leads to an unfamiliar page on win.bet\n"
  })
}

type Repeats = Int where 0 <= it <= 9
type WordCount = Int where 1 <= it <= 100

// A page's own words, some more frequent than others, among words that say nothing.
data Essay { size: WordCount, language: Language, filler_repeats: Repeats }

fn Essay.text(self, subject: Str) -> Text {
  own = List.filled_by(@size, n => "{subject}{n} ".repeat(1 + n % 4))
  own.join("") + "{@language.filler} ".repeat(@filler_repeats)
}

test "in any of the languages, only a page's own words count, whichever release approved it" (
  was: Essay,
  now: Essay,
  is_approved_earlier: Bool,
) {
  text = was.text("grant")
  approved = if is_approved_earlier { as_approved_earlier(text) } else { page_of(text) }
  reworded = Essay { ..now, size: was.size }.text("grant")
  for same in [text, reworded].map(own => page_of(own).profile) {
    expect drift(approved.profile, same) == 0
    expect same.words_not_in(approved.profile) == [] and approved.profile.words_not_in(same) == []
  }

  unrelated = Essay { ..now, language: was.language }.text("casino")
  expect diagnose(:page(page_of(unrelated)), approved) == :drifted(100)
  expect diagnose(:page(page_of(unrelated, "https://win.bet/")), approved)
    == :sold_or_moved("win.bet")
}

test "an earlier version with only common words is like one with none" {
  filler = Language.all.map(language => language.filler).join(" ")
  text = each("De la", "{filler} ".repeat(4) + flood_text)
  approved = as_approved_earlier(text)
  expect approved.profile.is_blank()
  expect diagnose(:page(page_of(text)), approved) is none
  expect diagnose(:page(page_of(casino_text, "https://win.bet/")), approved)
    == :sold_or_moved("win.bet")
}
