// What's printed for a sheet that has no margins.
import server/scenarios { CommandResult, run_command }
import ../main { with_tool }
import ./output { checked_page, results }

test "--exact gives fractions in the results, and still rounds in the drawing" with scenarios {
  drawing = """
    # Dryer, first batch
    cake 0.1 t, 50% moisture --> [Dry] --> flour 25%
                                   |
                                   v
                                 steam 100%
    """
  with_tool(() => {
    page = checked_page(drawing, "dryer_exact.txt", args: "--exact")
    expect page.contains("=200/3 kg") and page.contains("\{~66.7 kg}")

    scenarios.write_file("dryer.txt", drawing)
    expect run_command("--exact dryer.txt") == CommandResult { stdout: page }
  })
}

const sieve = """

  meal 50 kg -------> [Sift] -------> fine
                        |
                        v
                      coarse
  """

test "an open sheet says what to measure" with scenarios {
  with_tool(() => {
    run = run_command("", input: sieve)
    expect run.exit_code == 0
    expect results(run) == """
      Stream  Route        Weight  Water  Dry matter
      meal    into Sift     50 kg     ?%        ? kg
      fine    out of Sift    ? kg     ?%        ? kg
      coarse  out of Sift    ? kg     ?%        ? kg

      Step  State  Dry in  Dry out  Water in  Water out
      Sift  open     ? kg     ? kg      ? kg       ? kg

      Yield of fine from meal: unknown by weight, unknown by dry matter.
      Yield of coarse from meal: unknown by weight, unknown by dry matter.
      For one overall yield, write "product" beside its arrow.

      Measure next, in this order:
        1. Weigh fine.
           That settles the weight of coarse.
        2. Test the water in meal.
        3. Test the water in fine.
           That settles the water in coarse.

      = deduced   ~ deduced and rounded   ? unknown
      """
  })
}

test "streams that share a name are told apart, and an empty one has no water figure"
    with scenarios {
  drawing = """
    == Flour line ==

    roots 500 kg 60% -> [Peel] -> [Sort] -> white 400 kg (product)
                          v         v
                        waste     waste
                        100 kg
                        70%
    """
  with_tool(() => {
    page = checked_page(drawing, "two_wastes.txt")
    expect page.contains("waste (out of Sort)  out of Sort     =0 kg       -")
  })
}

test "conflicts are reported together, with a gap that rounding can't hide" with scenarios {
  with_tool(() => {
    run = run_command("", input: "roots 800 kg 65% --> [Grate] --> mash 799.999 kg 60%")
    expect run.exit_code == 1
    expect results(run) == """
      Conflict 1: these figures can't all be true.
        roots      800 kg  the others make it ~800 kg (0.001 kg less)
        mash   799.999 kg  the others make it 800 kg (0.001 kg more)

      Conflict 2: these figures can't all be true.
        roots  65% water  the others make it 60% (5% less)
        mash   60% water  the others make it 65% (5% more)

      Nothing was adjusted or deduced. Check these figures, and look for a loss or a feed that
      has no arrow.
      """
  })
}

test "an arrow whose weight is in two conflicts is marked with both" with scenarios {
  drawing = """
    roots 100 kg --> [Wash] --> [Peel] ----------> [Grate] --> [Sieve] --> mash 90 kg
                                         99 kg
    """
  with_tool(() => {
    page = checked_page(drawing, "two_conflicts.txt", exit_code: 1)
    expect page.contains("\{conflict 1, 2}")
  })
}

test "a water sample from an arrow that has to be empty is a conflict" with scenarios {
  drawing = """
    roots 900 kg --> [Peel] --> white 900 kg (product)
                       |
                       v
                     peels 70% water
    """
  with_tool(() => {
    page = checked_page(drawing, "empty_sample.txt", exit_code: 1)
    expect page.contains("peels  70% water  the others leave nothing on this arrow")
  })
}

test "figures and conflicts are written into the drawing" with scenarios {
  with_tool(() => {
    solved = run_command("", input: "\n8 kg 65% ---> [Grate] ---------> mash").stdout
    expect solved.lines()[..3] == [
      "                       \{=8 kg}",
      "8 kg 65% ---> [Grate] ---------> mash",
      "                       \{=65%}",
    ]

    conflicted = run_command("", input: "\n8 kg ---------> [Grate] ---------> 7 kg").stdout
    expect conflicted.lines()[..3] == [
      "   \{conflict 1}       \{conflict 1}",
      "8 kg ---------> [Grate] ---------> 7 kg",
      "       \{?%}               \{?%}",
    ]
  })
}

test "a dash between words, and losses that say what they are, are still read" with scenarios {
  drawing = """
    roots — fresh
    1000 kg 65% --> [Peel] ---------> [Press] ---------> [Dry] ---------> flour (product)
                      |       63%        | 300 kg          |              12%
                      |                  |                 |
                      v                  v                 v
                    peels 200 kg       loss 95% water    lost 100%
    """
  with_tool(() => {
    page = checked_page(drawing, "dash_and_losses.txt")
    expect page.contains("roots fresh    into Peel")
    expect page.contains("loss           out of Press      300 kg     95%")
  })
}
