// Splits a page's text into words.
import unicode

// Returns the words in order and in lower case. Scripts that don't space their words, such as
// Chinese, give each pair of neighboring characters instead.
pub fn split(text: Str) -> List<Text> {
  folded = if text.is_ascii() { text.lower_ascii() } else { unicode.fold_full(unicode.nfkc(text)) }
  var words = List<Text>()
  for run in unicode.split_where(folded, c => not is_in_word(c)) {
    if run.chars.any(is_unspaced) and run.char_count() > 1 {
      chars = run.char_list()
      for at in 1..chars.size { words.push("{chars[at - 1]}{chars[at]}") }
    } else if not run.is_empty() {
      words.push(run)
    }
  }

  words
}

fn is_in_word(c: Char) -> Bool {
  unicode.is_letter(c)
    or unicode.is_digit(c)
    or unicode.category(c) is :nonspacing_mark | :spacing_mark
}

fn is_unspaced(c: Char) -> Bool {
  Int(c) > 127
    and unicode.script(c) is :han | :hiragana | :katakana | :thai | :lao | :khmer | :myanmar
}

// Whether a word says something about a page's subject. Numbers don't, since dates and counters
// change while the page stays the same. Nor do very long words, which are mostly session ids.
pub fn is_telling(word: Str) -> Bool {
  2 <= word.char_count() <= 30 and word.chars.any(unicode.is_letter) and not is_common(word)
}

pub fn is_common(word: Str) -> Bool { common_words.has(word) }

// One set serves for every page, whatever its language. So it leaves out a word such as "car" or
// "bin", which says more in English than it's common in its own language.
const common_words: Set<Text> = Set.of([english, spanish, french, german].flat_map(split))

const english = """
  about after all also an and any are as at be because been before being between both but by can
  could did do does don each for from had has have he her here him his how if in into is it its
  just ll may me more most must my no nor not now of on one only or other our out over re she
  should so some such than that the their them then there these they this those through to too
  under up us ve very was we were what when where which while who why will with would you your
  """

const spanish = """
  ahora al algo algún alguna algunas alguno algunos allí ante antes aquel aquella aquí así aún
  aunque bien cada como cómo con contra cual cuál cuales cualquier cuando cuándo de debe deben del
  desde después donde dónde durante el él ella ellas ello ellos en entonces entre era eran eres es
  esa esas ese eso esos esta está estaba estamos están estar estas estás este esté esto estos estoy
  fue fueron ha haber había hace hacer hacia han hasta hay haya hemos la las le les lo los más
  mediante menos mi mí mientras mis misma mismo mucho muchos muy nada ni ningún ninguna nos nosotros
  nuestra nuestras nuestro nuestros os otra otras otro otros para pero poco por porque pues puede
  pueden que qué quien quién quienes se según ser será si sí sido siempre sin sino sobre solo sólo
  somos son su sus tal también tan tanto te ti tiene tienen toda todas todo todos tras tu tú tus un
  una unas uno unos usted ustedes ya yo
  """

const french = """
  afin ai ainsi alors après au aucun aucune aussi autre autres aux avaient avait avant avec avez
  avoir avons bien ça ce ceci cela celle celles celui ces cet cette ceux chaque chez comme contre
  dans de déjà depuis des dès doit doivent donc dont du elle elles en encore entre est et étaient
  était été êtes être eux faire fait ici il ils je jusqu la là laquelle le lequel les leur leurs
  lors lorsque lui ma mais même mêmes mes moi moins mon ne ni non nos notre nous ont ou où par parce
  pas pendant peu peut peuvent plus pour pourquoi pouvez puis qu quand que quel quelle quelles
  quelque quelques quels qui quoi sa sans se selon sera seront ses si soit sommes son sont sous suis
  sur ta te tes toi tous tout toute toutes très tu un une vers vos votre vous
  """

const german = """
  ab aber alle allem allen aller alles als am andere anderen auch auf aus bei beim bis bzw da dabei
  damit dann das dass dazu dein deine dem den denen denn der deren des dessen dich die dies diese
  diesem diesen dieser dieses dir doch dort du durch ein eine einem einen einer eines er es etwas
  euch für gegen gibt habe haben hat hatte hatten hier ich ihm ihn ihnen ihr ihre ihrem ihren ihrer
  ihres im immer ins ist ja jede jedem jeden jeder jedes jedoch jetzt kann kein keine keinen können
  man mehr mein meine mich mir mit muss müssen nach nicht nichts noch nun nur ob oder ohne schon
  sehr sei sein seine seinem seinen seiner seit selbst sich sie sind soll sollen sollte sondern
  sowie über um und uns unser unsere unserem unseren unserer unter viel viele vom von vor während
  wann war wäre waren warum weil welche welcher wenn wer werden wie wieder wir wird wo worden wurde
  würde wurden zu zum zur zwischen
  """
