// Turns clauses into words. Each clause after the first is a relative clause on the last noun of
// the one before, so none can end until those inside it have, and all the verbs are left for the
// end.
import ./lexicon { Adjective, Adverb, Case, Noun, Preposition, Verb }

pub type Link = bare(Case) | after(Preposition)
pub data Phrase { link: Link, noun: Noun, adjective: Adjective? = none }

pub type Opening =
  | adverb(Adverb)       // "Gestern hat"
  | pronoun(Noun, Case)  // It stands for that noun.

pub data Clause { opening: Opening, phrases: List<Phrase>, verb: Verb }

pub spec fn pronouns_follow_their_nouns(clauses: [Clause]) -> Bool {
  every depth in 1..clauses.size {
    before = clauses[depth - 1].phrases
    before.size >= 1
      and clauses[depth].opening is :pronoun(noun, _)
      and noun == before[before.size - 1].noun
  }
}

// The main clause's first phrase is in the nominative, and it alone has this noun.
pub spec fn is_only_the_subject(clauses: [Clause], noun: Noun) -> Bool {
  clauses.size >= 1
    and clauses[0].phrases.size >= 1
    and clauses[0].phrases[0].link == :bare(:nominative)
    and every depth, clause in clauses {
      every at, phrase in clause.phrases { (phrase.noun == noun) == (depth == 0 and at == 0) }
    }
}

pub type Role =
  | filler
  | bed  // A clause's verb sets out from here.
  | noun(Noun)
  | verb(Verb)

pub table Punctuation | text: Str {
  bare                | ""
  comma               | ","
  period              | "."
}

pub data Word {
  german: Text,
  english: Text,
  role: Role = :filler,
  punctuation: Punctuation = :bare,
}

pub fn Word.punctuated_german(self) -> Text { "{@german}{@punctuation.text}" }
pub fn Word.punctuated_english(self) -> Text { "{@english}{@punctuation.text}" }

pub fn german(words: [Word]) -> Text { words.map(word => word.punctuated_german()).join(" ") }
pub fn english(words: [Word]) -> Text { words.map(word => word.punctuated_english()).join(" ") }

pub fn words(clauses: [Clause]) -> List<Word> {
  // The sentence ends with every clause's verb, from the innermost to the main one.
  claim result.size >= clauses.size
  claim every depth, clause in clauses {
    word = result[result.size - 1 - depth]
    word.role == :verb(clause.verb)
      and word.german == clause.verb.german
      and word.english == clause.verb.english
  }

  // None of those verbs lands early.
  claim every at in 0..result.size - clauses.size { result[at].role is not :verb(_) }

  var all = List<Word>()
  for depth, clause in clauses {
    all.append(words_before_verb(clause, has_relative: depth + 1 < clauses.size))
  }

  for depth, clause in reverse clauses {
    verb = clause.verb
    punctuation: Punctuation = if depth == 0 { :period } else { :comma }
    all.push(Word { german: verb.german, english: verb.english, role: :verb(verb), punctuation })
  }

  all
}

fn words_before_verb(clause: Clause, has_relative: Bool) -> List<Word> {
  claim every word in result { word.role is not :verb(_) }

  var all = opening_words(clause.opening)
  for at, phrase in clause.phrases {
    punctuation: Punctuation = if has_relative and at + 1 == clause.phrases.size {
      :comma
    } else {
      :bare
    }

    all.append(phrase_words(phrase, punctuation))
  }

  all
}

fn opening_words(opening: Opening) -> List<Word> {
  match opening {
    :adverb(adverb) => [
      Word { german: adverb.german, english: adverb.english },
      Word { german: "hat", english: "has", role: :bed },
    ]
    :pronoun(noun, case) => [
      Word {
        german: lexicon.relative_pronoun(noun.gender, case),
        english: lexicon.english_pronoun(noun.kind, case),
        role: :bed,
      },
    ]
  }
}

fn phrase_words(phrase: Phrase, punctuation: Punctuation) -> List<Word> {
  claim every word in result { word.role is not :verb(_) }

  noun = phrase.noun
  var all = List<Word>()
  case = match phrase.link {
    :bare(bare) => bare
    :after(preposition) => {
      all.push(Word { german: preposition.german, english: preposition.english })
      preposition.case
    }
  }

  all.push(Word { german: lexicon.article(noun.gender, case), english: "the" })
  if phrase.adjective is some(adjective) {
    ending = lexicon.weak_ending(noun.gender, case)
    all.push(Word { german: "{adjective.stem}{ending}", english: adjective.english })
  }

  all.push(Word {
    german: noun.german(case),
    english: noun.english,
    role: :noun(noun),
    punctuation,
  })

  all
}
