import cli
import io
import system
import ./author
import ./lexicon { Living }
import ./loading { Layer }
import ./marker
import ./picture { Picture }
import ./sentence

const program: Literal = "wait-for-the-verb"

// Draws a German sentence for a pen plotter, with its verbs sprinting to the end of it.
data Options {
  nested: author.Nesting = 2,  // how many clauses to nest in the main one
  seed: Int?,                  // the same seed gives the same drawing; random if left out
  subject: cli.AnyText?,       // who did it: a person or an animal, such as Dackel or dachshund
  out: cli.File?,              // where to save the SVG; printed if left out
  pens: cli.File?,             // your markers, each on a line such as "#00b0f0 cyan"
  list: Bool,                  // print which pens to load, in place of the SVG
}

Options is cli.Cli {
  nested as "-n --nested N",
  seed as "-s --seed N",
  subject as "--subject NOUN",
  out as "-o --out FILE",
  pens as "--pens FILE"
}

// Nothing is saved over a file that was read, such as the markers, by any path or link.
claim before io.save_or_print(out, _) {
  every io.read(input, _) returned _ {
    if out is some(output) { io.is_same_file(input, output) returned false }
  }
}

claim never uses files except [io.read, io.is_same_file, io.save_or_print]

fn main() -> u8 {
  run() catch e {
    return match e {
      cli.Error(wrong) => cli.report(wrong)
      io.Error(reason) => report(1, "{reason}")
      marker.BadLine(bad) => report(2, "--pens, line {bad.number}: {bad.problem.message}")
      loading.TooFew(lack) => {
        aside: LogLine = if lack.has_white { ", not counting white ones" } else { "" }
        report(2, "this sentence needs {lack.needed} markers{aside}")
      }
    }
  }

  0
}

fn report(exit_code: u8, message: LogLine) -> u8 {
  io.report(exit_code, "{system.unquoted_line(program)}: {message}")
}

fn run() {
  options = cli.read<Options>(program)
  subject = read_subject(options.subject)
  seed = options.seed else Random.below(100_000)
  drawing = picture.compose(options.nested, seed, subject)
  layers = if options.pens is some(pens) {
    contents = io.read(pens.path())
    refuse_to_save_over(pens.path(), options.out?.path())
    loading.with_markers(drawing.nouns(), marker.read_all(contents))
  } else {
    loading.usual(drawing.nouns())
  }

  deliver(drawing, layers, options)
  io.print_error(
    "{sentence.german(drawing.words)}\n{sentence.english(drawing.words)}\n(seed {seed})"
  )
}

fn read_subject(name: cli.AnyText?) -> Living? {
  given = try name
  if lexicon.find_living(given.text()) is some(noun) { return noun }
  names = system.unquoted_line(lexicon.living().map(noun => noun.plain).join(", "))
  fail cli.invalid(program, "--subject has to be one of {names}")
}

fn refuse_to_save_over(pens: Path, out: Path?) {
  if out is some(output) and io.is_same_file(pens, output) {
    fail cli.invalid(program, "--out and --pens name the same file")
  }
}

// The list comes last, so that there's none for a drawing that couldn't be saved.
fn deliver(drawing: Picture, layers: [Layer], options: Options) {
  if options.out is not none or not options.list {
    svg = drawing.svg(layers)
    io.save_or_print(options.out?.path(), add => add(svg))
  }

  if options.list { io.write_stdout(loading.listing(layers)) }
}
