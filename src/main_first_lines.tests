// Which of a lesson's sheets show their puzzle's first line.
import io
import server/scenarios { CommandResult }
import ./main { run_lesson, with_tool }

test "a puzzle and its key both show the tidied first line" with scenarios {
  with_tool(() => {
    file = "twig 10: 8L 2R\nfall Ada\n"
    stdout = """
      Puzzle 1 of 1: Ants on a Twig
      (ants --lesson week.txt)
      (twig 10: 2R 8L)

      2 ants stand on a twig that is 10 cm long, marked from its left end. They all
      set off at the same moment, and walk at 1 cm a second. Whenever two ants meet,
      both turn back at once. An ant that reaches an end falls off.

          Ada  at   2 cm, facing right
          Bo   at   8 cm, facing left

      QUESTIONS

      1.  Which end does Ada fall from, and when?


      Puzzle 1 of 1: Ants on a Twig: the key
      (ants --lesson week.txt)
      (twig 10: 2R 8L)

      THE TRICK

      When two ants turn back, it looks just as if they had walked through each
      other and swapped names. So ignore the meetings, and follow a straight line
      from each start: at every moment, there is an ant on each line. To put the
      names back, remember that no ant ever passes another, so they stay in their
      starting order.

      One line heads left, and reaches the end after 8 s. It carries the leftmost
      ant, Ada. One line heads right, and reaches the end after 8 s. It carries the
      rightmost ant, Bo.

      ANSWERS

      1.  Which end does Ada fall from, and when? The left end, after 8 s.
          Ada is number 1 from the left, so it leaves on line number 1 of those that
          reach the left end. That line starts at 8 cm, and takes 8 s.

      EVERY MEETING

          3 s: Ada and Bo at 5 cm

      """
    expect run_lesson(file, "--key") == CommandResult { stdout }
  })
}

test "each sheet has its own puzzle's line, and --answers has none" with scenarios {
  with_tool(() => {
    file = "  twig 030 :  25L   04R 010R\nfall Bo\n\nhoop 12: 9L 00R\nwhere Ada 7\n"
    expect run_lesson(file, "--answers --out week")
      == CommandResult { stdout: "1.1 The right end, after 26 s.\n2.1 At 2 cm.\n" }

    name = each("puzzle", "key")
    expect io.read_text("week/{name}.txt").lines().filter(line => line.starts_with("(")) == [
      "(ants --lesson week.txt)",
      "(twig 30: 4R 10R 25L)",
      "(ants --lesson week.txt)",
      "(hoop 12: 0R 9L)",
    ]
    expect io.read_text("week/{name}-1.svg").contains(">twig 30: 4R 10R 25L<")
    expect io.read_text("week/{name}-2.svg").contains(">hoop 12: 0R 9L<")
  })
}

test "only the key says which way my own hidden ants face" with scenarios {
  with_tool(() => {
    ants = ["5R", "12R", "26L", "31L", "37R"]
    line = "{each("twig", "hoop")} 60: {ants.map(ant => "{ant}").join(" ")}"
    printed = run_lesson("{line}\ndirections", "--out week").stdout
    expect printed.contains("(ants --lesson week.txt)\n\n5 ants stand")
    for sheet in [printed, io.read_text("week/puzzle.txt"), io.read_text("week/puzzle-1.svg")] {
      expect not ants.any(ant => sheet.contains(" {ant} "))
    }

    expect io.read_text("week/key.txt").contains("(ants --lesson week.txt)\n({line})\n\n")
    expect io.read_text("week/key-1.svg").contains(">{line}<")
  })
}
