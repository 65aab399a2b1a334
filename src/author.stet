// Makes up the clauses of a sentence.
import random
import ./ink
import ./lexicon { Adjective, Adverb, Case, Form, Living, Noun, Preposition, Verb }
import ./recast
import ./sentence { Clause, Link, Phrase }

// No noun is used twice, so that each color has one owner. The main clause needs four of the 24
// nouns, and each nested clause needs two.
pub type Nesting = Int where 0 <= it <= 10

// The words that haven't been used yet, in a random order.
type Author {
  rng: random.Rng,
  nouns: List<Noun>,
  verbs: List<Verb>,
  adjectives: List<Adjective>,
  hues: List<ink.Hue> = [],  // those of the nouns that are in the sentence
}

pub fn make_up(nesting: Nesting, seed: Int, subject: Living? = none) -> List<Clause> {
  claim result.size == nesting + 1

  // Each pronoun stands for the noun that's just before it.
  claim sentence.pronouns_follow_their_nouns(result)

  // The chosen noun is the main clause's subject, and is nowhere else in the story.
  claim if subject is some(chosen) { sentence.is_only_the_subject(result, chosen) }

  // No animal is said to eat as a person does, nor a person as an animal does.
  claim result[0].verb != if result[0].phrases[0].noun.kind == :animal { :eaten } else { :devoured }

  clauses = improvise(nesting, seed)
  if subject is some(chosen) { recast.with_subject(clauses, chosen) } else { clauses }
}

// The seed's own story, whose subject is a person.
fn improvise(nesting: Nesting, seed: Int) -> List<Clause> {
  claim result.size == nesting + 1
  claim sentence.pronouns_follow_their_nouns(result)
  claim result[0].phrases.size >= 1 and result[0].phrases[0].noun.kind == :person
  claim sentence.is_only_the_subject(result, result[0].phrases[0].noun)
  claim result[0].verb != :devoured

  var rng = random.new(seed)
  nouns = shuffled(edit rng, Noun.all)

  // Only an animal's eating is "gefressen", and this subject is a person. `Verb.done_by` brings
  // that verb in when --subject chooses an animal.
  verbs = shuffled(edit rng, Verb.all.filter(verb => verb != :devoured))
  adjectives = shuffled(edit rng, Adjective.all)
  var author = Author { rng, nouns, verbs, adjectives }

  // Every clause needs somebody alive, so those are cast before they can be used up as objects.
  subject = author.cast(noun => noun.kind == :person)
  var actors = List<Noun>()
  for _ in 0..nesting {
    invariant not author.nouns.has(subject) and not actors.has(subject)

    actors.push(author.cast(noun => noun.is_alive()))
  }

  // With little nesting, more circumstances keep the sentence long.
  var clauses: List<Clause> = [author.main_clause(subject, circumstances: max(2, 4 - nesting))]
  for actor in actors {
    invariant not author.nouns.has(subject) and sentence.is_only_the_subject(clauses, subject)

    phrases = clauses[clauses.size - 1].phrases
    clauses.push(author.relative_clause(phrases[phrases.size - 1].noun, actor))
  }

  clauses
}

fn shuffled<T: Copy>(edit rng: random.Rng, items: [T]) -> List<T> { rng.sample(items, items.size) }

// Prefers a hue that hasn't been used much, so that the smears can be told apart.
fn Author.cast(edit self, suits: fn(Noun) -> Bool) -> Noun {
  chosen = @nouns.filter(suits)
      .min_by(noun => @hues.count(hue => hue == ink.color_of(noun).hue)) else {
    panic("Nesting leaves enough nouns")
  }

  @nouns.retain(noun => noun != chosen)
  @hues.push(ink.color_of(chosen).hue)
  chosen
}

fn Author.verb(edit self, form: Form) -> Verb {
  at = @verbs.find_where(verb => verb.form == form) else panic("Nesting leaves enough verbs")
  @verbs.remove(at)
}

fn Author.phrase(edit self, link: Link, noun: Noun) -> Phrase {
  unused = @adjectives.find_where(adjective => adjective.is_for_the_living == noun.is_alive())
  if unused is some(at) and @rng.chance(0.3) {
    return Phrase { link, noun, adjective: @adjectives.remove(at) }
  }

  Phrase { link, noun }
}

fn Author.phrase_of_anything(edit self, link: Link) -> Phrase {
  noun = @cast(_ => true)
  @phrase(link, noun)
}

fn Author.main_clause(edit self, subject: Noun, circumstances: Size) -> Clause {
  claim every noun in @nouns { (old @nouns).has(noun) }
  claim result.phrases.size >= 1
    and result.phrases[0].link == :bare(:nominative)
    and result.phrases[0].noun == subject
  claim every at in 1..result.phrases.size { (old @nouns).has(result.phrases[at].noun) }
  claim (old @verbs).has(result.verb)

  var phrases: List<Phrase> = [@phrase(:bare(:nominative), subject)]
  for preposition in @rng.sample(Preposition.all, circumstances).sorted_by(p => Int(p)) {
    invariant every noun in @nouns { (old @nouns).has(noun) }
    invariant every at in 1..phrases.size { (old @nouns).has(phrases[at].noun) }

    phrases.push(@phrase_of_anything(:after(preposition)))
  }

  phrases.push(@phrase_of_anything(:bare(:accusative)))
  adverb = Adverb.all[@rng.below(Adverb.all.size)]
  Clause { opening: :adverb(adverb), phrases, verb: @verb(:participle) }
}

fn Author.relative_clause(edit self, head: Noun, actor: Noun) -> Clause {
  claim every noun in @nouns { (old @nouns).has(noun) }
  claim result.opening is :pronoun(noun, _) and noun == head and result.phrases.size == 2
  claim every phrase in result.phrases { phrase.noun == actor or (old @nouns).has(phrase.noun) }

  preposition = Preposition.all[@rng.below(Preposition.all.size)]
  can_give = @verbs.any(verb => verb.form == :giving)

  // Only somebody alive can act, or be given something.
  if head.is_alive() and can_give and @rng.chance(0.4) {
    @two_phrases(head, :dative, :bare(:nominative), actor, :bare(:accusative))
  } else if head.is_alive() and @rng.chance(0.6) {
    @two_phrases(head, :nominative, :after(preposition), actor, :bare(:accusative))
  } else {
    @two_phrases(head, :accusative, :bare(:nominative), actor, :after(preposition))
  }
}

// A relative clause in which `head` has the case `part`, and `actor` is in the first phrase.
fn Author.two_phrases(
  edit self,
  head: Noun,
  part: Case,
  first: Link,
  actor: Noun,
  second: Link,
) -> Clause {
  Clause {
    opening: :pronoun(head, part),
    phrases: [@phrase(first, actor), @phrase_of_anything(second)],
    verb: @verb(if part == :dative { :giving } else { :past }),
  }
}
