// Gives a story another subject. Nouns move, and each place keeps its part and its adjective.
import ./lexicon { Living, Noun }
import ./sentence { Clause, Phrase }

// The old subject goes wherever the chosen noun was, or leaves the story if that wasn't in it.
pub fn with_subject(clauses: [Clause], chosen: Living) -> List<Clause> {
  // Only those two nouns move, and the English of every verb stays.
  claim result.size == clauses.size
  claim every depth, before in clauses {
    result[depth].verb.english == before.verb.english
      and result[depth].phrases.size == before.phrases.size
      and every at, was in before.phrases {
        now = result[depth].phrases[at]
        subject = clauses[0].phrases[0].noun
        now.link == was.link
          and now.adjective == was.adjective
          and (if was.noun == chosen { now.noun == subject })
          and (if was.noun != chosen and was.noun != subject { now.noun == was.noun })
      }
  }

  former = clauses[0].phrases[0].noun
  var story = clauses.map(clause => exchanged(clause, former, chosen))
  story[0].verb = story[0].verb.done_by(chosen)
  story
}

fn exchanged(clause: Clause, one: Noun, other: Noun) -> Clause {
  Clause {
    opening: match clause.opening {
      :adverb(adverb) => :adverb(adverb)
      :pronoun(noun, case) => :pronoun(stand_in(noun, one, other), case)
    },
    phrases: clause.phrases.map(phrase => Phrase {
      ..phrase,
      noun: stand_in(phrase.noun, one, other),
    }),
    verb: clause.verb,
  }
}

fn stand_in(noun: Noun, one: Noun, other: Noun) -> Noun {
  if noun == one { other } else if noun == other { one } else { noun }
}
