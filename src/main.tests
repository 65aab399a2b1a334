// These tests run the real main on a simulated machine.
import server/scenarios { CommandResult, read_file, run_command }
import ./teacher

fn with_tool(scene: fn()) { scenarios.run(main, autostart: false, scene) }

test "a seed gives the same drawing, printed or saved, and its sentence goes to standard error"
    with scenarios {
  with_tool(() => {
    printed = run_command("--seed 7 --nested 0")
    expect printed.exit_code == 0 and printed.stdout.starts_with("<svg ")
    expect printed.stderr.lines().size == 3 and printed.stderr.ends_with(".\n(seed 7)\n")
    expect run_command("-s 7 -n 0 -o verb.svg") == CommandResult { stderr: printed.stderr }
    expect read_file("verb.svg") == printed.stdout
    expect run_command("-s 8 -n 0").stdout != printed.stdout
  })
}

test "what's printed is that seed's drawing with two nested clauses, and its own sentence"
    with scenarios {
  with_tool(() => {
    printed = run_command("--seed 11")
    [german, english, _] = printed.stderr.lines() else panic("there are three lines")
    teacher.mark(german, english)
    expect german == sentence.german(sentence.words(author.make_up(2, 11)))
    drawing = picture.compose(2, 11)
    expect printed.stdout == drawing.svg(loading.usual(drawing.nouns()))
  })
}

test "a random seed is reported, so that the drawing can be made again" with scenarios {
  with_tool(() => {
    first = run_command("-n 0")
    seed = first.stderr.lines()[2].trim_prefix("(seed ").trim_suffix(")")
    expect run_command("-n 0 -s {seed}") == first
  })
}

test "each way to fail" with scenarios {
  with_tool(() => {
    refusal = "wait-for-the-verb: --nested must be 0 to 10 (see --help)\n"
    expect run_command(each("-n 11", "-n -1")) == CommandResult { exit_code: 2, stderr: refusal }
    expect run_command("-n 0 -o nowhere/verb.svg") == CommandResult {
      exit_code: 1,
      stderr: "wait-for-the-verb: \"nowhere/verb.svg\": no such file or folder\n",
    }
  })
}

test "--list prints the usual layers in place of the SVG" with scenarios {
  with_tool(() => {
    listed = run_command("-n 3 -s 1 --list")
    expect listed.exit_code == 0 and listed.stderr.ends_with(".\n(seed 1)\n")
    expect listed.stdout == """
      1 ultramarine marker: Matrose
      2 gold marker: Gans
      3 rose marker: Schwein
      4 umber marker: Eule
      5 orange marker: Leiter
      6 plum marker: Pflaumenkuchen
      7 vermilion marker: Schirm
      8 emerald marker: Kaktus
      9 olive marker: Kuckucksuhr
      10 petrol marker: Fahrrad
      11 gray fineliner
      12 black fineliner

      """
  })
}

test "--list with --out saves the SVG as well, and lists nothing if it can't" with scenarios {
  with_tool(() => {
    printed = run_command("-n 0 -s 7")
    listed = run_command("-n 0 -s 7 --list")
    expect listed.stderr == printed.stderr
    expect run_command("-n 0 -s 7 --list -o verb.svg") == listed
    expect read_file("verb.svg") == printed.stdout
    expect run_command("-n 0 -s 7 --list -o nowhere/verb.svg") == CommandResult {
      exit_code: 1,
      stderr: "wait-for-the-verb: \"nowhere/verb.svg\": no such file or folder\n",
    }
  })
}
