import ./teacher

// Each seed's own sentence, and then one with a chosen subject.
fn homework(nesting: Nesting) -> List<List<sentence.Word>> {
  living = lexicon.living()
  List.filled_by(150, seed => sentence.words(make_up(nesting, seed))) + List.filled_by(
    150,
    seed => sentence.words(make_up(nesting, seed, living[seed % living.size])),
  )
}

test "the German and its translation are correct, at every depth" {
  nesting = each(0..=10)
  for words in homework(nesting) {
    teacher.mark(sentence.german(words), sentence.english(words))
    expect sentence.german(words).count(",") == 2 * nesting
  }
}

// A new word that never came up in those sentences would never be marked.
test "the sentences that are marked have every word, and every noun in every case" {
  var seen = Set<Text>()
  for nesting in 0..=10 {
    for words in homework(nesting) {
      for at, word in words {
        seen.add(word.german)
        if word.role is :noun(_) { seen.add("{words[at - 1].german} {word.german}") }
      }
    }
  }

  for noun in Noun.all {
    for case in Case.all {
      if case == :nominative and not noun.is_alive() { continue }
      expect seen.has("{lexicon.article(noun.gender, case)} {noun.german(case)}")
    }
  }

  expect Adjective.all.all(word => seen.has("{word.stem}e") and seen.has("{word.stem}en"))
  expect Preposition.all.all(word => seen.has(word.german))
  expect Adverb.all.all(word => seen.has(word.german))
  expect Verb.all.all(word => seen.has(word.german))
}

test "any seed gives the clauses that were asked for, with no noun or verb twice" (
  nesting: Nesting,
  seed: Int,
) {
  clauses = make_up(nesting, seed)
  nouns = clauses.flat_map(clause => clause.phrases.map(phrase => phrase.noun))
  expect clauses.size == nesting + 1
  expect nouns[0].kind == :person
  expect Set.of(nouns).size == nouns.size
  expect Set.of(clauses.map(clause => clause.verb)).size == clauses.size
}

test "the English goes word for word" (nesting: Nesting, seed: Int) {
  words = sentence.words(make_up(nesting, seed))
  teacher.mark(sentence.german(words), sentence.english(words))
  expect sentence.english(words).words().count() == sentence.german(words).words().count()
  for word in words {
    if word.role is :noun(_) { expect teacher.is_english_for(word.english, word.german) }
  }
}

test "the plum cake may meet any fate" {
  var fates = Set<Verb>()
  for seed in 0..3000 {
    [clause] = make_up(0, seed) else panic("there's one clause")
    if clause.phrases.last()?.noun == :plum_cake { fates.add(clause.verb) }
  }

  expect fates == Set.of(Verb.all.filter(verb => verb.form == :participle and verb != :devoured))
}

test "a sentence of up to eight nouns has no two of one hue" (seed: Int) {
  nouns = make_up(each(0..=2), seed).flat_map(clause => clause.phrases.map(phrase => phrase.noun))
  expect Set.of(nouns.map(noun => ink.color_of(noun).hue)).size == nouns.size
}

// A model of --subject that works on the words of the English line. The chosen noun becomes the
// subject, and the old subject goes wherever that noun was.
fn english_with_subject(line: Str, chosen: Str) -> Text {
  var words = line.replace(",", " ,").words().map(word => "{word}")
  subject = words.find_where(word => Noun.all.any(noun => noun.english == word))
    else panic("there's a subject")

  if words.find(chosen) is some(at) { words.swap(subject, at) } else { words[subject] = chosen }
  words.join(" ").replace(" ,", ",")
}

test "a chosen subject changes only those nouns of the English, and the German follows" (
  nesting: Nesting,
  seed: Int,
) {
  own = sentence.english(sentence.words(make_up(nesting, seed)))
  for chosen in lexicon.living() {
    words = sentence.words(make_up(nesting, seed, chosen))
    expect sentence.english(words) == english_with_subject(own, chosen.english)
    teacher.mark(sentence.german(words), sentence.english(words))

    nouns = words.filter(word => word.role is :noun(_)).map(word => word.english)
    expect nouns[0] == chosen.english and Set.of(nouns).size == nouns.size
  }
}

test "choosing the seed's own subject changes nothing" (nesting: Nesting, seed: Int) {
  own = make_up(nesting, seed)
  expect make_up(nesting, seed, own[0].phrases[0].noun) == own
}

test "a pronoun agrees with the noun that has moved in before it" {
  expect sentence.german(sentence.words(make_up(2, 11, :dachshund)))
    == "Neulich hat der ahnungslose Dackel wegen der Leiter neben dem Frosch die Badewanne, "
      + "die die Gans hinter der Hexe, die neben dem Schwein den wackligen Schirm "
      + "stahl, kitzelte, geerbt."
}

test "an animal eats as an animal does, and a person as a person, in the same English" {
  (chosen, ending) =
    each((Noun.pig, "die Kuckucksuhr gefressen."), (Noun.aunt, "die Kuckucksuhr gegessen."))

  words = sentence.words(make_up(0, 17, chosen))
  expect sentence.german(words).ends_with(ending)
  expect sentence.english(words).ends_with("the cuckoo-clock eaten.")
}
