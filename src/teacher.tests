// A German teacher, who marks a sentence and its translation from their text alone. It has its own
// dictionary and its own declensions, and uses nothing of the program's, so that one slip can't be
// in both.

pub data Mistake { word: Text, why: Text }

// Each has its gender, its forms in the nominative, accusative, dative and genitive, and its
// English.
const nouns = """
  f Tante Tante Tante Tante aunt
  m Koch Koch Koch Kochs cook
  m König König König Königs king
  f Hexe Hexe Hexe Hexe witch
  m Matrose Matrosen Matrosen Matrosen sailor
  f Gans Gans Gans Gans goose
  m Dackel Dackel Dackel Dackels dachshund
  n Schwein Schwein Schwein Schweins pig
  f Schnecke Schnecke Schnecke Schnecke snail
  m Elefant Elefanten Elefanten Elefanten elephant
  m Frosch Frosch Frosch Frosches frog
  f Eule Eule Eule Eule owl
  f Leiter Leiter Leiter Leiter ladder
  m Pflaumenkuchen Pflaumenkuchen Pflaumenkuchen Pflaumenkuchens plum-cake
  m Schirm Schirm Schirm Schirms umbrella
  n Klavier Klavier Klavier Klaviers piano
  m Kaktus Kaktus Kaktus Kaktus cactus
  f Kuckucksuhr Kuckucksuhr Kuckucksuhr Kuckucksuhr cuckoo-clock
  f Gießkanne Gießkanne Gießkanne Gießkanne watering-can
  f Brezel Brezel Brezel Brezel pretzel
  n Sofa Sofa Sofa Sofas sofa
  n Fahrrad Fahrrad Fahrrad Fahrrads bicycle
  m Stiefel Stiefel Stiefel Stiefels boot
  f Badewanne Badewanne Badewanne Badewanne bathtub
  """

// These are a "who", and the other nouns are a "which".
const living = "aunt cook king witch sailor goose dachshund pig snail elephant frog owl"

// A person's eating is "gegessen", and anybody else's is "gefressen".
const people = "aunt cook king witch sailor"

// Each of the other words is followed by its English.
const adverbs = """
  Gestern=Yesterday Heute=Today Leider=Sadly Angeblich=Allegedly Neulich=Recently
  Natürlich=Naturally Endlich=Finally
  """

const prepositions = """
  ohne=without mit=with neben=beside hinter=behind unter=under auf=on trotz=despite wegen=because-of
  """

const stems = """
  empört=outraged ahnungslos=unsuspecting schläfrig=sleepy höflich=polite mürrisch=grumpy
  tapfer=brave kostbar=precious wacklig=wobbly geliehen=borrowed nagelneu=brand-new
  verdächtig=suspicious unschuldig=innocent
  """

const participles = """
  gekauft=bought beleidigt=insulted geheiratet=married verhaftet=arrested gebügelt=ironed
  geküsst=kissed geerbt=inherited
  """

const transitives = """
  suchte=sought kitzelte=tickled bewunderte=admired malte=painted wusch=washed versteckte=hid
  polierte=polished jagte=chased biss=bit fand=found lobte=praised stahl=stole
  """

const ditransitives = """
  schenkte=gave lieh=lent zeigte=showed brachte=brought versprach=promised schuldete=owed
  """

const nominative = 0
const accusative = 1
const dative = 2
const genitive = 3

// The articles, and then the adjective's endings, by case.
table declension(gender: Str) -> Str {
  "m"  => "der den dem des e en en en"
  "f"  => "die die der der e e en en"
  else => "das das dem des e e en en"
}

table governed_case(word: Str) -> Int? {
  "ohne"             => accusative
  "mit" or "neben" or "hinter" or "unter" or "auf" => dative
  "trotz" or "wegen" => genitive
  else               => none
}

// A word, and the English that's under it.
type Pair { german: Text, english: Text }

// A noun's gender and its English, which are all that a pronoun needs to know of it.
type Head { gender: Text, english: Text }

// Reads the words from the left, with each comma or period as a word of its own.
type Reader { words: List<Pair>, at: Int = 0 }

fn Reader.peek(self) -> Text { @words.get(@at)?.german else "" }

fn Reader.next(edit self) -> Pair {
  word = @words.get(@at) else fail Mistake { word: "", why: "it ends too soon" }
  @at += 1
  word
}

fn Pair.must_be(self, choices: Str) {
  if not choices.words().has("{@german}={@english}") {
    fail Mistake { word: "{@german}={@english}", why: "expected one of: {choices}" }
  }
}

fn Reader.one_of(edit self, choices: Str) { @next().must_be(choices) }

// Reads an article, perhaps an adjective, and a noun.
fn Reader.noun_phrase(edit self, case: Int) -> Head {
  article = @next()
  adjective: Pair? = if @peek().bytes[0] is 'a'..='z' { @next() } else { none }
  noun = @next()
  line = nouns.lines().first_where(line => line.words().get(1 + case) == noun.german)
    else fail Mistake { word: noun.german, why: "not a noun in case {case}" }

  entry = line.words().list()
  forms = declension(entry[0]).words().list()
  noun.must_be("{entry[1 + case]}={entry[5]}")
  article.must_be("{forms[case]}=the")
  if adjective is some(word) { word.must_be(stems.replace("=", "{forms[4 + case]}=")) }

  Head { gender: entry[0], english: entry[5] }
}

// Reads a phrase in each of these cases, any prepositional phrases and any relative clause.
fn Reader.middle(edit self, cases: [Int]) {
  var last = Head { gender: "", english: "" }, done = 0
  loop {
    if governed_case(@peek()) is some(case) {
      @one_of(prepositions)
      last = @noun_phrase(case)
    } else if done < cases.size {
      last = @noun_phrase(cases[done])
      done += 1
    } else {
      break
    }
  }

  if @peek() == "," { @relative_clause(last) }
}

fn Reader.relative_clause(edit self, head: Head) {
  @one_of(",=,")
  pronoun = @next()
  german = declension(head.gender).words().list()
  english = (if living.words().has(head.english) {
    "who whom to-whom"
  } else {
    "which which to-which"
  }).words().list()

  // "die" and "das" can each be a subject or an object, so either reading may be the right one.
  start = @at
  var mistake = Mistake { word: pronoun.german, why: "doesn't agree with its noun or its English" }
  for case in [nominative, accusative, dative] {
    if pronoun.german != german[case] or pronoun.english != english[case] { continue }
    @at = start
    @rest_of_clause(case) catch e {
      mistake = e
      continue
    }

    return
  }

  fail mistake
}

fn Reader.rest_of_clause(edit self, pronoun_case: Int) {
  @middle([nominative, accusative].filter(case => case != pronoun_case))
  @one_of(if pronoun_case == dative { ditransitives } else { transitives })
  @one_of(",=,")
}

fn words_and_punctuation(text: Str) -> List<Text> {
  text.replace(",", " ,").replace(".", " .").split(' ').map(word => "{word}")
}

pub fn mark(german: Str, english: Str) {
  (above, below) = (words_and_punctuation(german), words_and_punctuation(english))
  if above.size != below.size { fail Mistake { word: "", why: "it isn't word for word" } }

  var reader = Reader {
    words: List.filled_by(above.size, at => Pair { german: above[at], english: below[at] }),
  }

  reader.one_of(adverbs)
  reader.one_of("hat=has")
  subject = reader.noun_phrase(nominative)
  reader.middle([accusative])
  eating = if people.words().has(subject.english) { "gegessen" } else { "gefressen" }
  reader.one_of("{participles} {eating}=eaten")
  reader.one_of(".=.")
  if reader.at != reader.words.size { fail Mistake { word: reader.peek(), why: "after the end" } }
}

pub fn is_english_for(english: Str, noun: Str) -> Bool {
  nouns.lines().any(line => line.words().has(noun) and line.words().last() == english)
}

const good_german = "Heute hat der Koch hinter dem wackligen Sofa das Schwein, dem die Eule den Elefanten lieh, gegessen."

const good_english =
  "Today has the cook behind the wobbly sofa the pig, to-whom the owl the elephant lent, eaten."

test "the teacher passes good German" { mark(good_german, good_english) }

test "the teacher knows how a person eats, and how an animal does" {
  (german, english, right, wrong) = each(
    ("die Tante das Schwein", "the aunt the pig", "gegessen", "gefressen"),
    ("das Schwein die Tante", "the pig the aunt", "gefressen", "gegessen"),
  )

  mark("Heute hat {german} {right}.", "Today has {english} eaten.")
  expect mark("Heute hat {german} {wrong}.", "Today has {english} eaten.") fails Mistake { .. }
}

// Each translation is faithful, so that only the German is at fault.
test "the teacher catches each kind of mistake" {
  (german, english) = each(
    ("den Schwein gekauft.", "the pig bought."),
    ("den Elefant gekauft.", "the elephant bought."),
    ("das tapferen Schwein gekauft.", "the brave pig bought."),
    ("mit die Gans das Schwein gekauft.", "with the goose the pig bought."),
    ("trotz des Sofa das Schwein gekauft.", "despite the sofa the pig bought."),
    ("gekauft das Schwein.", "bought the pig."),
    ("das Schwein, den die Eule suchte, gekauft.", "the pig, whom the owl sought, bought."),
    (
      "das Schwein, dem die Eule das Sofa suchte, gekauft.",
      "the pig, to-whom the owl the sofa sought, bought.",
    ),
    ("das Schwein, das die Eule suchte gekauft.", "the pig, whom the owl sought bought."),
    ("das Schwein, das die Eule gekauft, suchte.", "the pig, whom the owl bought, sought."),
  )

  expect mark("Heute hat der Koch {german}", "Today has the cook {english}") fails Mistake { .. }
}

test "the teacher catches a wrong translation of each kind of word" {
  (right, wrong) = each(
    ("Today", "Yesterday"),
    ("has", "had"),
    ("the cook", "a cook"),
    ("behind", "before"),
    ("wobbly", "precious"),
    ("wobbly ", ""),
    ("pig", "goose"),
    ("to-whom", "whom"),
    ("to-whom", "to-which"),
    ("lent", "gave"),
    ("eaten", "sold"),
  )

  expect mark(good_german, good_english.replace(right, wrong)) fails Mistake { .. }
}
