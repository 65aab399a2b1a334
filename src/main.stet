import cli
import io
import ./author
import ./picture
import ./sentence

// Draws a German sentence for a pen plotter, with its verbs sprinting to the end of it.
data Options {
  nested: author.Nesting = 2,  // how many clauses to nest in the main one
  seed: Int?,                  // the same seed gives the same drawing; random if left out
  out: cli.File?,              // where to save the SVG; printed if left out
}

Options is cli.Cli {
  nested as "-n --nested N", seed as "-s --seed N", out as "-o --out FILE"
}

fn main() -> u8 {
  options = cli.read<Options>("wait-for-the-verb") catch e { return cli.report(e) }
  seed = options.seed else Random.below(100_000)
  drawing = picture.compose(options.nested, seed)
  svg = drawing.svg()
  io.save_or_print(options.out?.path(), add => add(svg)) catch e {
    return io.report(1, "wait-for-the-verb: {e}")
  }

  io.print_error(
    "{sentence.german(drawing.words)}\n{sentence.english(drawing.words)}\n(seed {seed})"
  )
  0
}
