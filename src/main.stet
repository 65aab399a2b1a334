import cli
import io
import system
import ./author
import ./lexicon { Living, Noun }
import ./loading { Layer }
import ./marker
import ./picture { Picture }
import ./sentence

// Draws a German sentence for a pen plotter, with its verbs sprinting to the end of it.
data Options {
  nested: author.Nesting = 2,  // how many clauses to nest in the main one
  seed: Int?,                  // the same seed gives the same drawing; random if left out
  subject: cli.AnyText?,       // who did it: a person or an animal, such as Dackel or dachshund
  out: cli.File?,              // where to save the SVG; printed if left out
  pens: cli.File?,             // your markers, each on a line such as "#00b0f0 cyan"
  list: Bool,                  // print which pens to load, in place of the SVG
}

Options is cli.Cli {
  nested as "-n --nested N",
  seed as "-s --seed N",
  subject as "--subject NOUN",
  out as "-o --out FILE",
  pens as "--pens FILE"
}

// Nothing is saved over a file that was read, such as the markers, by any path or link.
claim before io.save_or_print(out, _) {
  every io.read(input, _) returned _ {
    if out is some(output) { io.is_same_file(input, output) returned false }
  }
}

claim never uses files except [io.read, io.is_same_file, io.save_or_print]

fn main() -> u8 {
  options = cli.read<Options>("wait-for-the-verb") catch e { return cli.report(e) }
  subject = read_subject(options.subject) catch e { return cli.report(e) }
  seed = options.seed else Random.below(100_000)
  drawing = picture.compose(options.nested, seed, subject)
  layers = choose_layers(drawing.nouns(), options) catch e {
    return match e {
      cli.Error(wrong) => cli.report(wrong)
      io.Error(reason) => io.report(1, "wait-for-the-verb: {reason}")
      marker.BadLine(bad) =>
        io.report(2, "wait-for-the-verb: --pens, line {bad.number}: {bad.problem.message}")
      Shortage(lack) => {
        aside: LogLine = if lack.has_white { ", not counting white ones" } else { "" }
        io.report(2, "wait-for-the-verb: this sentence needs {lack.needed} markers{aside}")
      }
    }
  }

  deliver(drawing, layers, options) catch e { return io.report(1, "wait-for-the-verb: {e}") }

  io.print_error(
    "{sentence.german(drawing.words)}\n{sentence.english(drawing.words)}\n(seed {seed})"
  )
  0
}

fn read_subject(name: cli.AnyText?) -> Living? {
  given = try name
  if lexicon.find_living(given.text()) is some(noun) { return noun }
  names = system.unquoted_line(lexicon.living().map(noun => noun.plain).join(", "))
  fail cli.invalid("wait-for-the-verb", "--subject has to be one of {names}")
}

type Shortage { needed: Int, has_white: Bool }

fn choose_layers(nouns: [Noun], options: Options) -> List<Layer> {
  pens = options.pens else return loading.usual(nouns)
  contents = io.read(pens.path())
  if options.out is some(out) and io.is_same_file(pens.path(), out.path()) {
    fail cli.invalid("wait-for-the-verb", "--out and --pens name the same file")
  }

  markers = marker.read_all(contents)
  loading.with_markers(nouns, markers) catch lack {
    fail Shortage { needed: lack.needed, has_white: markers.any(one => one.color.is_white()) }
  }
}

// The list comes last, so that there's none for a drawing that couldn't be saved.
fn deliver(drawing: Picture, layers: [Layer], options: Options) {
  if options.out is not none or not options.list {
    svg = drawing.svg(layers)
    io.save_or_print(options.out?.path(), add => add(svg))
  }

  if options.list { io.write_stdout(loading.listing(layers)) }
}
