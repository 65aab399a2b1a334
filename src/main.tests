// These tests run the real main on a simulated machine.
import server/scenarios { CommandResult, read_file, run_command, write_file }
import ./teacher

fn with_tool(scene: fn()) { scenarios.run(main, autostart: false, scene) }

test "a seed gives the same drawing, printed or saved, and its sentence goes to standard error"
    with scenarios {
  with_tool(() => {
    printed = run_command("--seed 7 --nested 0")
    expect printed.exit_code == 0 and printed.stdout.starts_with("<svg ")
    expect printed.stderr.lines().size == 3 and printed.stderr.ends_with(".\n(seed 7)\n")
    expect run_command("-s 7 -n 0 -o verb.svg") == CommandResult { stderr: printed.stderr }
    expect read_file("verb.svg") == printed.stdout
    expect run_command("-s 8 -n 0").stdout != printed.stdout
  })
}

test "what's printed is that seed's drawing with two nested clauses, and its own sentence"
    with scenarios {
  with_tool(() => {
    printed = run_command("--seed 11")
    [german, english, _] = printed.stderr.lines() else panic("there are three lines")
    teacher.mark(german, english)
    expect german == sentence.german(sentence.words(author.make_up(2, 11)))
    drawing = picture.compose(2, 11)
    expect printed.stdout == drawing.svg(loading.usual(drawing.nouns()))
  })
}

test "a random seed is reported, so that the drawing can be made again" with scenarios {
  with_tool(() => {
    first = run_command("-n 0")
    seed = first.stderr.lines()[2].trim_prefix("(seed ").trim_suffix(")")
    expect run_command("-n 0 -s {seed}") == first
  })
}

test "each way to fail" with scenarios {
  with_tool(() => {
    refusal = "wait-for-the-verb: --nested must be 0 to 10 (see --help)\n"
    expect run_command(each("-n 11", "-n -1")) == CommandResult { exit_code: 2, stderr: refusal }
    expect run_command("-n 0 -o nowhere/verb.svg") == CommandResult {
      exit_code: 1,
      stderr: "wait-for-the-verb: \"nowhere/verb.svg\": no such file or folder\n",
    }
  })
}

test "--list prints the usual layers in place of the SVG" with scenarios {
  with_tool(() => {
    listed = run_command("-n 3 -s 1 --list")
    expect listed.exit_code == 0 and listed.stderr.ends_with(".\n(seed 1)\n")
    expect listed.stdout == """
      1 ultramarine marker: Matrose
      2 gold marker: Gans
      3 rose marker: Schwein
      4 umber marker: Eule
      5 orange marker: Leiter
      6 plum marker: Pflaumenkuchen
      7 vermilion marker: Schirm
      8 emerald marker: Kaktus
      9 olive marker: Kuckucksuhr
      10 petrol marker: Fahrrad
      11 gray fineliner
      12 black fineliner

      """
  })
}

test "--list with --out saves the SVG as well, and lists nothing if it can't" with scenarios {
  with_tool(() => {
    printed = run_command("-n 0 -s 7")
    listed = run_command("-n 0 -s 7 --list")
    expect listed.stderr == printed.stderr
    expect run_command("-n 0 -s 7 --list -o verb.svg") == listed
    expect read_file("verb.svg") == printed.stdout
    expect run_command("-n 0 -s 7 --list -o nowhere/verb.svg") == CommandResult {
      exit_code: 1,
      stderr: "wait-for-the-verb: \"nowhere/verb.svg\": no such file or folder\n",
    }
  })
}

const four_markers = "#00b0f0 cyan\n#f0209a magenta\n#ffe000 yellow\n#804020 brown\n"

fn list_with(box: Str, arguments: Str) -> Text {
  write_file("box.txt", box)
  usual = run_command("{arguments} --list")
  listed = run_command("{arguments} --pens box.txt --list")
  expect listed.exit_code == 0 and listed.stderr == usual.stderr
  listed.stdout
}

test "four markers paint eight nouns" with scenarios {
  with_tool(() => {
    expect list_with(four_markers, "-n 2 -s 11 --out verb.svg") == """
      1 yellow marker: Leiter (with brown), Frosch (with cyan), Gans, Schirm (with magenta)
      2 cyan marker: Hexe (with magenta), Frosch (with yellow), Badewanne
      3 magenta marker: Hexe (with cyan), Schwein, Schirm (with yellow)
      4 brown marker: Leiter (with yellow), Dackel
      5 gray fineliner
      6 black fineliner

      """
    expect read_file("verb.svg") == run_command("-n 2 -s 11 --pens box.txt").stdout
  })
}

test "markers that no noun gets aren't loaded" with scenarios {
  with_tool(() => {
    box =
      "#E02020 red\r\n\r\n  #ff8800   orange  \r\n#FFE000 Lemon & Lime\r\n#108040 Tannengrün\r\n"
        + "#40b8f0 light blue\r\n#2040c0 blue\r\n#8030c0 violet\r\n#ff70b0 <pink>\r\n"
        + "#804020 brown\r\n#202020 black"
    expect list_with(box, "-n 0 -s 340") == """
      1 Lemon & Lime marker: Gans
      2 <pink> marker: Schwein
      3 orange marker: Schnecke
      4 light blue marker: Elefant
      5 violet marker: Hexe
      6 brown marker: Kuckucksuhr
      7 gray fineliner
      8 black fineliner

      """
  })
}

test "seven markers paint every noun" with scenarios {
  with_tool(() => {
    box = """
      #e02020 red
      #ff8800 orange
      #ffe000 yellow
      #20a040 green
      #2060e0 blue
      #8030c0 violet
      #40b8f0 sky

      """
    expect list_with(box, "-n 10 -s 3") == """
      1 yellow marker: Stiefel, Brezel (with red), Schnecke (with violet), Gans (with orange), Frosch (with green)
      2 orange marker: Schirm (with red), Dackel (with violet), Leiter, Schwein (with sky), Gans (with yellow), Kuckucksuhr (with green)
      3 sky marker: Klavier (with red), Schwein (with orange), Koch (with green), Badewanne, Elefant (with violet), Fahrrad (with blue)
      4 green marker: Kaktus, Koch (with sky), Kuckucksuhr (with orange), Frosch (with yellow), Eule (with red), Gießkanne (with blue)
      5 red marker: Klavier (with sky), Schirm (with orange), König, Brezel (with yellow), Sofa (with violet), Eule (with green), Tante (with blue)
      6 blue marker: Matrose, Hexe (with violet), Fahrrad (with sky), Tante (with red), Gießkanne (with green)
      7 violet marker: Dackel (with orange), Schnecke (with yellow), Sofa (with red), Hexe (with blue), Elefant (with sky), Pflaumenkuchen
      8 gray fineliner
      9 black fineliner

      """
  })
}

test "markers that are as close to a noun, and as light, go by the file's order" with scenarios {
  with_tool(() => {
    box = "#ff7903 tangerine\n#fc7b00 apricot\n#3d74f9 blue\n#62c800 green\n"
    expect list_with(box, "-n 2 -s 11") == """
      1 tangerine marker: Leiter, Dackel (with green), Schwein (with blue), Schirm (with apricot)
      2 apricot marker: Gans, Schirm (with tangerine)
      3 green marker: Frosch, Badewanne (with blue), Dackel (with tangerine)
      4 blue marker: Hexe, Badewanne (with green), Schwein (with tangerine)
      5 gray fineliner
      6 black fineliner

      """
  })
}

test "a refusal prints nothing, and leaves the file at --out as it was" with scenarios {
  with_tool(() => {
    write_file("three.txt", "#00b0f0 cyan\n#f0209a magenta\n#ffe000 yellow\n")
    write_file("repeats.txt", "#00b0f0 cyan\n#f0209a magenta\n\n#00B0F0 sky\n#ffe00 yellow\n")
    write_file("malformed.txt", "\n#ffe00 yellow\n")
    write_file("empty.txt", "")
    write_file("verb.svg", "an earlier drawing")
    (arguments, exit_code, message) = each(
      ("-n 1 --pens three.txt", u8(2), "this sentence needs 4 markers"),
      ("-n 0 --pens empty.txt", u8(2), "this sentence needs 3 markers"),
      ("-n 0 --pens repeats.txt", u8(2), "--pens, line 4: an earlier marker has this color"),
      (
        "--pens malformed.txt",
        u8(2),
        "--pens, line 2: expected #, six hex digits, a space and a printable name",
      ),
      ("--pens missing.txt", u8(1), "\"missing.txt\": no such file or folder"),
    )

    for output in ["", "--list", "--out verb.svg", "--list --out verb.svg"] {
      expect run_command("-s 11 {arguments} {output}")
        == CommandResult { exit_code, stderr: "wait-for-the-verb: {message}\n" }
    }

    expect read_file("verb.svg") == "an earlier drawing"
  })
}
