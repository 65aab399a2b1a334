// These tests run the real main on a simulated machine. After the helpers, they go by subject: the
// drawing, --list, --pens, --subject, and then the refusals and failures.
import server/scenarios { CommandResult, read_file, run_command, write_file }
import ./teacher

fn with_tool(scene: fn()) { scenarios.run(main, autostart: false, scene) }

type Listed { layers: Text, german: Text }

// Runs with --list, and with `box` as the file of markers if there is one. It has to succeed, with
// a correct sentence that's the same as without the markers.
fn list(arguments: Str, box: Str? = none) -> Listed {
  var listed = run_command("{arguments} --list")
  if box is some(markers) {
    usual_sentence = copy listed.stderr
    write_file("box.txt", markers)
    listed = run_command("{arguments} --pens box.txt --list")
    expect listed.stderr == usual_sentence
  }

  expect listed.exit_code == 0
  [german, english, _] = listed.stderr.lines() else panic("there are three lines")
  teacher.mark(german, english)
  Listed { layers: listed.stdout, german }
}

// The whole list that has these lines for its markers: each is numbered, and the fineliners follow.
fn layers(markers: Str) -> Text {
  var text = ""
  for at, line in markers.lines() + ["gray fineliner", "black fineliner"] {
    text.add("{at + 1} {line}\n")
  }

  text
}

const usual_markers = """
  Tante=magenta Koch=mint König=crimson Hexe=violet Matrose=ultramarine Gans=gold Dackel=sienna
  Schwein=rose Schnecke=coral Elefant=cornflower Frosch=lime Eule=umber Leiter=orange
  Pflaumenkuchen=plum Schirm=vermilion Klavier=lilac Kaktus=emerald Kuckucksuhr=olive
  Gießkanne=teal Brezel=ochre Sofa=wine Fahrrad=petrol Stiefel=lemon Badewanne=sky
  """

// The whole list that has a layer for each of these nouns, in its usual marker.
fn usual_layers(nouns: Str) -> Text {
  lines = nouns.words().map(noun => {
    color = usual_markers.words().filter_map(pair => pair.strip_prefix("{noun}="))[0]
    "{color} marker: {noun}"
  })

  layers(lines.join("\n"))
}

const four_markers = "#00b0f0 cyan\n#f0209a magenta\n#ffe000 yellow\n#804020 brown\n"

// The drawing and its sentence

test "a seed gives the same drawing, printed or saved, and its sentence goes to standard error"
    with scenarios {
  with_tool(() => {
    printed = run_command("--seed 7 --nested 0")
    expect printed.exit_code == 0 and printed.stdout.starts_with("<svg ")
    expect printed.stderr.lines().size == 3 and printed.stderr.ends_with(".\n(seed 7)\n")
    expect run_command("-s 7 -n 0 -o verb.svg") == CommandResult { stderr: printed.stderr }
    expect read_file("verb.svg") == printed.stdout
    expect run_command("-s 8 -n 0").stdout != printed.stdout
  })
}

test "what's printed is that seed's drawing with two nested clauses, and its own sentence"
    with scenarios {
  with_tool(() => {
    printed = run_command("--seed 11")
    [german, english, _] = printed.stderr.lines() else panic("there are three lines")
    teacher.mark(german, english)
    expect german == sentence.german(sentence.words(author.make_up(2, 11)))
    drawing = picture.compose(2, 11)
    expect printed.stdout == drawing.svg(loading.usual(drawing.nouns()))
  })
}

test "a random seed is reported, so that the drawing can be made again" with scenarios {
  with_tool(() => {
    first = run_command("-n 0")
    seed = first.stderr.lines()[2].trim_prefix("(seed ").trim_suffix(")")
    expect run_command("-n 0 -s {seed}") == first
  })
}

test "the lowest seed gives a sentence like any other" with scenarios {
  with_tool(() => {
    listed = list("-n 1 -s -9223372036854775808")
    expect listed.layers == usual_layers("König Gans Schwein Eule Kaktus Brezel Fahrrad")
    expect listed.german
      == "Endlich hat der König wegen der Brezel hinter dem Schwein auf dem verdächtigen Fahrrad "
        + "den Kaktus, den die Eule unter der Gans kitzelte, geküsst."
  })
}

// One of this drawing's loops gives way to a noun, and page.tests looks at that loop.
test "a drawing with eight nested clauses goes on A2, with a layer for each noun" with scenarios {
  with_tool(() => {
    listed = list("-n 8 -s 21 --out verb.svg")
    expect listed.layers == usual_layers("""
      Tante Koch König Hexe Matrose Gans Dackel Schwein Schnecke Elefant Frosch Eule Leiter Schirm
      Klavier Kaktus Brezel Sofa Stiefel Badewanne
      """)
    expect listed.german
      == "Neulich hat die schläfrige Tante neben der Brezel auf dem Kaktus die Badewanne, die "
        + "der Elefant trotz des geliehenen Schirms, den der mürrische Koch auf dem Klavier, das "
        + "die empörte Gans wegen des Stiefels, den der tapfere Dackel unter dem Schwein, das die"
        + " Hexe neben dem Matrosen, der trotz der ahnungslosen Schnecke den Frosch, den der "
        + "König mit der wackligen Leiter, die die höfliche Eule trotz des Sofas jagte, "
        + "bewunderte, malte, lobte, suchte, fand, polierte, biss, gegessen."
    expect read_file("verb.svg")?.contains("width=\"420mm\" height=\"594mm\"") == true
  })
}

// --list

test "--list prints the usual layers in place of the SVG" with scenarios {
  with_tool(() => {
    listed = run_command("-n 3 -s 1 --list")
    expect listed.exit_code == 0 and listed.stderr.ends_with(".\n(seed 1)\n")
    expect listed.stdout == """
      1 ultramarine marker: Matrose
      2 gold marker: Gans
      3 rose marker: Schwein
      4 umber marker: Eule
      5 orange marker: Leiter
      6 plum marker: Pflaumenkuchen
      7 vermilion marker: Schirm
      8 emerald marker: Kaktus
      9 olive marker: Kuckucksuhr
      10 petrol marker: Fahrrad
      11 gray fineliner
      12 black fineliner

      """
  })
}

test "--list with --out saves the SVG as well, and lists nothing if it can't" with scenarios {
  with_tool(() => {
    printed = run_command("-n 0 -s 7")
    listed = run_command("-n 0 -s 7 --list")
    expect listed.stderr == printed.stderr
    expect run_command("-n 0 -s 7 --list -o verb.svg") == listed
    expect read_file("verb.svg") == printed.stdout
    expect run_command("-n 0 -s 7 --list -o nowhere/verb.svg") == CommandResult {
      exit_code: 1,
      stderr: "wait-for-the-verb: \"nowhere/verb.svg\": no such file or folder\n",
    }
  })
}

// --pens

test "four markers paint eight nouns" with scenarios {
  with_tool(() => {
    expect list("-n 2 -s 11 --out verb.svg", four_markers).layers == layers("""
      yellow marker: Leiter (with brown), Frosch (with cyan), Gans, Schirm (with magenta)
      cyan marker: Hexe (with magenta), Frosch (with yellow), Badewanne
      magenta marker: Hexe (with cyan), Schwein, Schirm (with yellow)
      brown marker: Leiter (with yellow), Dackel
      """)
    expect read_file("verb.svg") == run_command("-n 2 -s 11 --pens box.txt").stdout
  })
}

test "seven markers paint every noun" with scenarios {
  with_tool(() => {
    box = """
      #e02020 red
      #ff8800 orange
      #ffe000 yellow
      #20a040 green
      #2060e0 blue
      #8030c0 violet
      #40b8f0 sky

      """
    expect list("-n 10 -s 3", box).layers == layers("""
      yellow marker: Stiefel, Brezel (with red), Schnecke (with violet), Gans (with orange), Frosch (with green)
      orange marker: Schirm (with red), Dackel (with violet), Leiter, Schwein (with sky), Gans (with yellow), Kuckucksuhr (with green)
      sky marker: Klavier (with red), Schwein (with orange), Koch (with green), Badewanne, Elefant (with violet), Fahrrad (with blue)
      green marker: Kaktus, Koch (with sky), Kuckucksuhr (with orange), Frosch (with yellow), Eule (with red), Gießkanne (with blue)
      red marker: Klavier (with sky), Schirm (with orange), König, Brezel (with yellow), Sofa (with violet), Eule (with green), Tante (with blue)
      blue marker: Matrose, Hexe (with violet), Fahrrad (with sky), Tante (with red), Gießkanne (with green)
      violet marker: Dackel (with orange), Schnecke (with yellow), Sofa (with red), Hexe (with blue), Elefant (with sky), Pflaumenkuchen
      """)
  })
}

test "markers that no noun gets aren't loaded" with scenarios {
  with_tool(() => {
    box =
      "#E02020 red\r\n\r\n  #ff8800   orange  \r\n#FFE000 Lemon & Lime\r\n#108040 Tannengrün\r\n"
        + "#40b8f0 light blue\r\n#2040c0 blue\r\n#8030c0 violet\r\n#ff70b0 <pink>\r\n"
        + "#804020 brown\r\n#202020 black"
    expect list("-n 0 -s 340", box).layers == layers("""
      Lemon & Lime marker: Gans
      <pink> marker: Schwein
      orange marker: Schnecke
      light blue marker: Elefant
      violet marker: Hexe
      brown marker: Kuckucksuhr
      """)
  })
}

test "markers that are as close to a noun, and as light, go by the file's order" with scenarios {
  with_tool(() => {
    box = "#ff7903 tangerine\n#fc7b00 apricot\n#3d74f9 blue\n#62c800 green\n"
    expect list("-n 2 -s 11", box).layers == layers("""
      tangerine marker: Leiter, Dackel (with green), Schwein (with blue), Schirm (with apricot)
      apricot marker: Gans, Schirm (with tangerine)
      green marker: Frosch, Badewanne (with blue), Dackel (with tangerine)
      blue marker: Hexe, Badewanne (with green), Schwein (with tangerine)
      """)
  })
}

test "white markers aren't used, alone or in a mix" with scenarios {
  with_tool(() => {
    box = "#ffffff white\n#00b0f0 cyan\n#f0209a magenta\n#F0F0F0 blender\n#ffe000 yellow\n"
    expect list("-n 0 -s 1", box).layers == layers("""
      yellow marker: Leiter, Schirm (with magenta), Eule (with cyan)
      cyan marker: Matrose, Kaktus (with magenta), Eule (with yellow)
      magenta marker: Kaktus (with cyan), Schirm (with yellow), Schwein
      """)
  })
}

test "a marker that's only a little darker is used" with scenarios {
  with_tool(() => {
    box = "#f0f0f0 mist\n#fffaef ivory\n#00b0f0 cyan\n#f0209a magenta\n"
    expect list("-n 0 -s 1", box).layers == layers("""
      ivory marker: Kaktus (with cyan), Leiter, Schirm (with magenta)
      cyan marker: Matrose, Kaktus (with ivory), Eule (with magenta)
      magenta marker: Schirm (with ivory), Eule (with cyan), Schwein
      """)
  })
}

test "a file of markers may have a byte-order mark, tabs around a line, and both cyan and Cyan"
    with scenarios {
  with_tool(() => {
    box = "\u{feff}\t#00b0f0 cyan\t\n#0040a0 Cyan\n#ffe000 yellow\n"
    listed = list("-n 0 -s 7", box)
    expect listed.layers == layers("""
      yellow marker: Kaktus (with Cyan), Schwein (with cyan), Schnecke
      cyan marker: Schwein (with yellow), Sofa (with Cyan), Badewanne
      Cyan marker: Hexe, Kaktus (with yellow), Sofa (with cyan)
      """)
    expect listed.german
      == "Heute hat die Hexe mit dem wackligen Kaktus ohne das Schwein unter dem Sofa auf der "
        + "verdächtigen Badewanne die Schnecke verhaftet."
  })
}

// --subject

test "the help has --subject" with scenarios {
  with_tool(() => {
    expect run_command("--help").stdout.contains("--subject NOUN")
  })
}

test "a subject that isn't in the sentence takes the old one's place" with scenarios {
  with_tool(() => {
    listed = list("-s 11 --subject Eule")
    expect listed.layers == usual_layers("Gans Dackel Schwein Frosch Eule Leiter Schirm Badewanne")
    expect listed.german
      == "Neulich hat die ahnungslose Eule wegen der Leiter neben dem Frosch die Badewanne, die"
        + " die Gans hinter dem Dackel, der neben dem Schwein den wackligen Schirm stahl, "
        + "kitzelte, geerbt."
  })
}

test "a subject that's in the sentence changes places with the old one, and the markers follow"
    with scenarios {
  with_tool(() => {
    listed = list("-s 11 --subject Dackel", four_markers)
    expect listed.layers == layers("""
      yellow marker: Leiter (with brown), Frosch (with cyan), Gans, Schirm (with magenta)
      cyan marker: Frosch (with yellow), Badewanne, Hexe (with magenta)
      magenta marker: Hexe (with cyan), Schwein, Schirm (with yellow)
      brown marker: Dackel, Leiter (with yellow)
      """)
    expect listed.german
      == "Neulich hat der ahnungslose Dackel wegen der Leiter neben dem Frosch die Badewanne, "
        + "die die Gans hinter der Hexe, die neben dem Schwein den wackligen Schirm stahl, "
        + "kitzelte, geerbt."
  })
}

test "a subject can be chosen when every noun is in the sentence" with scenarios {
  with_tool(() => {
    listed = list("-n 10 -s 3 --subject König")
    expect listed.layers == usual_layers("""
      Tante Koch König Hexe Matrose Gans Dackel Schwein Schnecke Elefant Frosch Eule Leiter
      Pflaumenkuchen Schirm Klavier Kaktus Kuckucksuhr Gießkanne Brezel Sofa Fahrrad Stiefel
      Badewanne
      """)
    expect listed.german.contains("hat der König trotz")
  })
}

test "a chosen subject keeps its usual color" with scenarios {
  with_tool(() => {
    listed = list("-n 0 -s 4 --subject Schnecke")
    expect listed.layers == usual_layers("Tante Matrose Dackel Schnecke Schirm Kaktus")
    expect listed.german
      == "Natürlich hat die Schnecke trotz des Dackels mit dem ahnungslosen Matrosen ohne den "
        + "Kaktus neben dem Schirm die Tante gebügelt."
  })
}

test "an animal that's chosen to do the eating has gefressen" with scenarios {
  with_tool(() => {
    listed = list("-n 0 -s 17 --subject Schwein")
    expect listed.layers == usual_layers("Schwein Klavier Kaktus Kuckucksuhr Stiefel Badewanne")
    expect listed.german
      == "Leider hat das Schwein mit dem Klavier hinter dem nagelneuen Kaktus unter dem Stiefel "
        + "auf der wackligen Badewanne die Kuckucksuhr gefressen."
  })
}

test "a subject may be named in English" with scenarios {
  with_tool(() => {
    listed = list("-n 0 -s 1 --subject pig")
    expect listed.layers == usual_layers("Matrose Schwein Eule Leiter Schirm Kaktus")
    expect listed.german
      == "Leider hat das Schwein trotz des Kaktus wegen der Leiter hinter dem Schirm auf der "
        + "schläfrigen Eule den Matrosen geküsst."
  })
}

test "a subject's English name gives its German one in the list" with scenarios {
  with_tool(() => {
    listed = list("-n 0 -s 2 --subject king")
    expect listed.layers == usual_layers("Tante König Gans Elefant Kuckucksuhr Gießkanne")
    expect listed.german
      == "Leider hat der König ohne die wacklige Kuckucksuhr hinter der Gießkanne unter dem "
        + "ahnungslosen Elefanten auf der Tante die höfliche Gans geküsst."
  })
}

const subjects = """
  Tante=aunt Koch=cook König=king Hexe=witch Matrose=sailor Gans=goose Dackel=dachshund Schwein=pig
  Schnecke=snail Elefant=elephant Frosch=frog Eule=owl
  """

test "each of the twelve subjects can be named in German or in English" with scenarios {
  with_tool(() => {
    for pair in subjects.words() {
      (german, some(english)) = pair.cut('=') else panic("each has two names")
      listed = run_command("-n 0 -s 1 --list --subject {german}")
      expect listed.exit_code == 0 and listed.stderr.words().get(3) == german
      expect run_command("-n 0 -s 1 --list --subject {english}") == listed
    }
  })
}

test "the SVG is the chosen subject's, by either name" with scenarios {
  with_tool(() => {
    drawing = picture.compose(0, 17, :pig)
    svg = drawing.svg(loading.usual(drawing.nouns()))
    expect run_command("-n 0 -s 17 --subject {each("Schwein", "pig")}").stdout == svg
  })
}

// Refusals and failures

test "a nesting below 0 or above 10 is refused" with scenarios {
  with_tool(() => {
    refusal = "wait-for-the-verb: --nested must be 0 to 10 (see --help)\n"
    expect run_command(each("-n 11", "-n 11 -s 7", "-n -1"))
      == CommandResult { exit_code: 2, stderr: refusal }
  })
}

test "an unknown subject is refused, with the twelve names, and nothing is printed or saved"
    with scenarios {
  with_tool(() => {
    write_file("verb.svg", "an earlier drawing")
    refusal = "wait-for-the-verb: --subject has to be one of Tante, Koch, König, Hexe, Matrose, "
      + "Gans, Dackel, Schwein, Schnecke, Elefant, Frosch, Eule (see --help)\n"
    name = each("Leiter", "ladder", "dackel", "King", "Matrosen", "Koenig", "Dack", "-pig", "''")
    for output in ["", "--list", "--out verb.svg", "--list --out verb.svg"] {
      expect run_command("-s 11 --subject {name} {output}")
        == CommandResult { exit_code: 2, stderr: refusal }
    }

    expect read_file("verb.svg") == "an earlier drawing"
  })
}

test "markers that are wrong, missing or too few are refused, and nothing is printed or saved"
    with scenarios {
  with_tool(() => {
    write_file("three.txt", "#00b0f0 cyan\n#f0209a magenta\n#ffe000 yellow\n")
    write_file("repeats.txt", "#00b0f0 cyan\n#f0209a magenta\n\n#00B0F0 sky\n#ffe00 yellow\n")
    write_file("malformed.txt", "\n#ffe00 yellow\n")
    write_file("empty.txt", "")
    write_file("verb.svg", "an earlier drawing")
    (arguments, exit_code, message) = each(
      ("-n 1 --pens three.txt", u8(2), "this sentence needs 4 markers"),
      ("-n 0 --pens empty.txt", u8(2), "this sentence needs 3 markers"),
      ("-n 0 --pens repeats.txt", u8(2), "--pens, line 4: an earlier marker has this color"),
      (
        "--pens malformed.txt",
        u8(2),
        "--pens, line 2: expected #, six hex digits, a space and a printable name",
      ),
      ("--pens missing.txt", u8(1), "\"missing.txt\": no such file or folder"),
    )

    for output in ["", "--list", "--out verb.svg", "--list --out verb.svg"] {
      expect run_command("-s 11 {arguments} {output}")
        == CommandResult { exit_code, stderr: "wait-for-the-verb: {message}\n" }
    }

    expect read_file("verb.svg") == "an earlier drawing"
  })
}

test "a tab in a marker's name is refused, ahead of a later line's mistake" with scenarios {
  with_tool(() => {
    write_file("box.txt", "#00b0f0 cyan\n\n#ffe000 lemon\tyellow\n#f0209a cyan\n")
    expect run_command("-n 0 -s 7 --pens box.txt --list") == CommandResult {
      exit_code: 2,
      stderr: "wait-for-the-verb: --pens, line 3: "
        + "expected #, six hex digits, a space and a printable name\n",
    }
  })
}

test "a white marker doesn't count toward those needed, but its line is still checked"
    with scenarios {
  with_tool(() => {
    (rest, message) = each(
      ("", "this sentence needs 4 markers, not counting white ones"),
      ("#804020 brown\n#FFFFFF chalk\n", "--pens, line 6: an earlier marker has this color"),
      ("#804020 white\n", "--pens, line 5: an earlier marker has this name"),
      ("#fefefe cyan\n", "--pens, line 5: an earlier marker has this name"),
      ("#fefefe\n", "--pens, line 5: expected #, six hex digits, a space and a printable name"),
    )

    write_file("box.txt", "#ffffff white\n#00b0f0 cyan\n#f0209a magenta\n#ffe000 yellow\n{rest}")
    expect run_command("-s 11 --pens box.txt --list")
      == CommandResult { exit_code: 2, stderr: "wait-for-the-verb: {message}\n" }
  })
}

test "a drawing isn't saved over the file of markers" with scenarios {
  with_tool(() => {
    (pens, output) = each(
      ("box.txt", "--out box.txt"),
      ("box.txt", "--out ./box.txt"),
      ("pens/box.txt", "--list --out ./pens/../pens/box.txt"),
    )

    write_file(pens, four_markers)
    expect run_command("-s 11 --pens {pens} {output}") == CommandResult {
      exit_code: 2,
      stderr: "wait-for-the-verb: --out and --pens name the same file (see --help)\n",
    }

    expect read_file(pens) == four_markers
  })
}

test "an --out that's the file of markers is refused before that file's lines are checked"
    with scenarios {
  with_tool(() => {
    write_file("box.txt", "#00b0f0 cyan\nmagenta\n")
    expect run_command("-s 11 --pens box.txt --out box.txt") == CommandResult {
      exit_code: 2,
      stderr: "wait-for-the-verb: --out and --pens name the same file (see --help)\n",
    }

    expect read_file("box.txt") == "#00b0f0 cyan\nmagenta\n"
  })
}

test "a file of markers that can't be read is reported as that, even if --out names it too"
    with scenarios {
  with_tool(() => {
    write_file("pens/box.txt", four_markers)
    for name in ["missing.txt", "pens"] {
      unread = run_command("-s 11 --pens {name}")
      expect unread.exit_code == 1 and run_command("-s 11 --pens {name} --out {name}") == unread
    }

    expect read_file("missing.txt") == none
  })
}

test "a drawing that can't be saved is reported, with the file's name" with scenarios {
  with_tool(() => {
    expect run_command("-n 0 -o nowhere/verb.svg") == CommandResult {
      exit_code: 1,
      stderr: "wait-for-the-verb: \"nowhere/verb.svg\": no such file or folder\n",
    }
  })
}
