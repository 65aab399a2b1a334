// wait-for-the-verb
import ./sentence

fn main() {
  words = sentence.words([
    sentence.Clause {
      opening: :adverb(:yesterday),
      phrases: [
        sentence.Phrase { link: :bare(:nominative), noun: :aunt },
        sentence.Phrase { link: :bare(:accusative), noun: :goose },
      ],
      verb: :insulted,
    },
  ])
  Console.print(sentence.german(words))
}
