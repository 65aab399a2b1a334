// A German teacher, who marks a sentence from its text alone. It has its own dictionary and its own
// declensions, and uses nothing of the program's, so that one slip can't be in both.

pub data Mistake { word: Text, why: Text }

// Each has its gender, its forms in the nominative, accusative, dative and genitive, and its
// English.
const nouns = """
  f Tante Tante Tante Tante aunt
  m Koch Koch Koch Kochs cook
  m König König König Königs king
  f Hexe Hexe Hexe Hexe witch
  m Matrose Matrosen Matrosen Matrosen sailor
  f Gans Gans Gans Gans goose
  m Dackel Dackel Dackel Dackels dachshund
  n Schwein Schwein Schwein Schweins pig
  f Schnecke Schnecke Schnecke Schnecke snail
  m Elefant Elefanten Elefanten Elefanten elephant
  m Frosch Frosch Frosch Frosches frog
  f Eule Eule Eule Eule owl
  f Leiter Leiter Leiter Leiter ladder
  m Pflaumenkuchen Pflaumenkuchen Pflaumenkuchen Pflaumenkuchens plum-cake
  m Schirm Schirm Schirm Schirms umbrella
  n Klavier Klavier Klavier Klaviers piano
  m Kaktus Kaktus Kaktus Kaktus cactus
  f Kuckucksuhr Kuckucksuhr Kuckucksuhr Kuckucksuhr cuckoo-clock
  f Gießkanne Gießkanne Gießkanne Gießkanne watering-can
  f Brezel Brezel Brezel Brezel pretzel
  n Sofa Sofa Sofa Sofas sofa
  n Fahrrad Fahrrad Fahrrad Fahrrads bicycle
  m Stiefel Stiefel Stiefel Stiefels boot
  f Badewanne Badewanne Badewanne Badewanne bathtub
  """

const stems = "empört ahnungslos schläfrig höflich mürrisch tapfer kostbar wacklig geliehen nagelneu verdächtig unschuldig"
const participles = "gekauft beleidigt gegessen geheiratet verhaftet gebügelt geküsst geerbt"

const transitives =
  "suchte kitzelte bewunderte malte wusch versteckte polierte jagte biss fand lobte stahl"

const ditransitives = "schenkte lieh zeigte brachte versprach schuldete"

const nominative = 0
const accusative = 1
const dative = 2
const genitive = 3

// The articles, and then the adjective's endings, by case.
table declension(gender: Str) -> Str {
  "m"  => "der den dem des e en en en"
  "f"  => "die die der der e e en en"
  else => "das das dem des e e en en"
}

table governed_case(word: Str) -> Int? {
  "ohne"             => accusative
  "mit" or "neben" or "hinter" or "unter" or "auf" => dative
  "trotz" or "wegen" => genitive
  else               => none
}

// Reads the words from the left, with each mark as a word of its own.
type Reader { words: List<Text>, at: Int = 0 }

fn Reader.peek(self) -> Text { @words.get(@at) else "" }

fn Reader.next(edit self) -> Text {
  word = @peek()
  @at += 1
  word
}

fn Reader.one_of(edit self, choices: Str) {
  word = @next()
  if not choices.words().has(word) { fail Mistake { word, why: "expected one of: {choices}" } }
}

// Reads an article, perhaps an adjective, and a noun, and returns the noun's gender.
fn Reader.noun_phrase(edit self, case: Int) -> Text {
  article = @next()
  adjective: Text? = if @peek().bytes[0] is 'a'..='z' { @next() } else { none }
  noun = @next()
  entry = nouns.lines().first_where(line => line.words().get(1 + case) == noun)
    else fail Mistake { word: noun, why: "not a noun in case {case}" }

  forms = declension(entry[..1]).words().list()
  if article != forms[case] {
    fail Mistake { word: article, why: "wrong article for {noun}" }
  }

  if adjective is some(word) and not stems.words().any(stem => word == "{stem}{forms[4 + case]}") {
    fail Mistake { word, why: "wrong ending for {noun}" }
  }

  entry[..1]
}

// Reads a phrase in each of these cases, any prepositional phrases and any relative clause.
fn Reader.middle(edit self, cases: [Int]) {
  var gender = "", done = 0
  loop {
    if governed_case(@peek()) is some(case) {
      @at += 1
      gender = @noun_phrase(case)
    } else if done < cases.size {
      gender = @noun_phrase(cases[done])
      done += 1
    } else {
      break
    }
  }

  if @peek() == "," { @relative_clause(gender) }
}

fn Reader.relative_clause(edit self, gender: Str) {
  @one_of(",")
  pronoun = @next()
  pronouns = declension(gender).words().list()

  // "die" and "das" can each be a subject or an object, so either reading may be the right one.
  start = @at
  var mistake = Mistake { word: pronoun, why: "doesn't agree with its noun" }
  for case in [nominative, accusative, dative] {
    if pronoun != pronouns[case] { continue }
    @at = start
    @rest_of_clause(case) catch e {
      mistake = e
      continue
    }

    return
  }

  fail mistake
}

fn Reader.rest_of_clause(edit self, pronoun_case: Int) {
  @middle([nominative, accusative].filter(case => case != pronoun_case))
  @one_of(if pronoun_case == dative { ditransitives } else { transitives })
  @one_of(",")
}

pub fn mark(text: Str) {
  spaced = text.replace(",", " ,").replace(".", " .")
  var reader = Reader { words: spaced.split(' ').map(word => "{word}") }
  reader.one_of("Gestern Heute Leider Angeblich Neulich Natürlich Endlich")
  reader.one_of("hat")
  reader.middle([nominative, accusative])
  reader.one_of(participles)
  reader.one_of(".")
  if reader.at != reader.words.size { fail Mistake { word: reader.peek(), why: "after the end" } }
}

pub fn is_english_for(english: Str, noun: Str) -> Bool {
  nouns.lines().any(line => line.words().has(noun) and line.words().last() == english)
}

test "the teacher passes good German" {
  mark("Heute hat der Koch das Schwein, dem die Eule den Elefanten lieh, gekauft.")
}

test "the teacher catches each kind of mistake" {
  expect mark(
    each(
      "Heute hat der Koch den Schwein gekauft.",
      "Heute hat der Koch den Elefant gekauft.",
      "Heute hat der Koch das tapferen Schwein gekauft.",
      "Heute hat der Koch mit die Gans das Schwein gekauft.",
      "Heute hat der Koch trotz des Sofa das Schwein gekauft.",
      "Heute hat der Koch gekauft das Schwein.",
      "Heute hat der Koch das Schwein, den die Eule suchte, gekauft.",
      "Heute hat der Koch das Schwein, dem die Eule das Sofa suchte, gekauft.",
      "Heute hat der Koch das Schwein, das die Eule suchte gekauft.",
      "Heute hat der Koch das Schwein, das die Eule gekauft, suchte.",
    )
  ) fails Mistake { .. }
}
