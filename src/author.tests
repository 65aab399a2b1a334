import ./teacher

fn homework(nesting: Nesting) -> List<List<sentence.Word>> {
  List.filled_by(150, seed => sentence.words(make_up(nesting, seed)))
}

test "the German and its translation are correct, at every depth" {
  nesting = each(0..=10)
  for words in homework(nesting) {
    teacher.mark(sentence.german(words), sentence.english(words))
    expect sentence.german(words).count(",") == 2 * nesting
  }
}

// A new word that never came up in those sentences would never be marked.
test "the sentences that are marked have every word, and every noun in every case" {
  var seen = Set<Text>()
  for nesting in 0..=10 {
    for words in homework(nesting) {
      for at, word in words {
        seen.add(word.german)
        if word.role is :noun(_) { seen.add("{words[at - 1].german} {word.german}") }
      }
    }
  }

  for noun in Noun.all {
    for case in Case.all {
      if case == :nominative and not noun.is_alive() { continue }
      expect seen.has("{lexicon.article(noun.gender, case)} {noun.german(case)}")
    }
  }

  expect Adjective.all.all(word => seen.has("{word.stem}e") and seen.has("{word.stem}en"))
  expect Preposition.all.all(word => seen.has(word.german))
  expect Adverb.all.all(word => seen.has(word.german))
  expect Verb.all.all(word => seen.has(word.german))
}

test "any seed gives the clauses that were asked for, with no noun or verb twice" (
  nesting: Nesting,
  seed: Int,
) {
  clauses = make_up(nesting, seed)
  nouns = clauses.flat_map(clause => clause.phrases.map(phrase => phrase.noun))
  expect clauses.size == nesting + 1
  expect nouns[0].kind == :person
  expect Set.of(nouns).size == nouns.size
  expect Set.of(clauses.map(clause => clause.verb)).size == clauses.size
}

test "the English goes word for word" (nesting: Nesting, seed: Int) {
  words = sentence.words(make_up(nesting, seed))
  teacher.mark(sentence.german(words), sentence.english(words))
  expect sentence.english(words).words().count() == sentence.german(words).words().count()
  for word in words {
    if word.role is :noun(_) { expect teacher.is_english_for(word.english, word.german) }
  }
}

test "the plum cake may meet any fate" {
  var fates = Set<Verb>()
  for seed in 0..3000 {
    [clause] = make_up(0, seed) else panic("there's one clause")
    if clause.phrases.last()?.noun == :plum_cake { fates.add(clause.verb) }
  }

  expect fates.size == Verb.all.count(verb => verb.form == :participle)
}

test "a sentence of up to eight nouns has no two of one hue" (seed: Int) {
  nouns = make_up(each(0..=2), seed).flat_map(clause => clause.phrases.map(phrase => phrase.noun))
  expect Set.of(nouns.map(noun => ink.color_of(noun).hue)).size == nouns.size
}
