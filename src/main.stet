import cli
import ./author
import ./sentence

// Makes up a German sentence that keeps its verbs waiting.
data Options {
  nested: author.Nesting = 2,  // how many clauses to nest in the main one, from 0 to 10
  seed: Int?,                  // the same seed gives the same result; random if left out
}

Options is cli.Cli { nested as "-n --nested N", seed as "-s --seed N" }

fn main() -> u8 {
  options = cli.read<Options>("wait-for-the-verb") catch e { return cli.report(e) }
  seed = options.seed else Random.below(100_000)
  words = sentence.words(author.make_up(options.nested, seed))
  Console.print(sentence.german(words))
  Console.print(sentence.english(words))
  0
}
