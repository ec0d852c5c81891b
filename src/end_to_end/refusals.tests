// Drawings that would get a confident wrong answer if they weren't refused.
import server/scenarios { run_command }
import ../main { with_tool }
import ./output { refusal, results }

test "peels on a slanting line aren't left out of the balance" with scenarios {
  with_tool(() => {
    drawing = "roots 100 kg --> [Peel] --> white roots\n"
      + "                    \\\n"
      + "                   peels"
    expect refusal(drawing).starts_with("line 2, column 21: this line isn't part of an arrow")
  })
}

test "peels on a long dash aren't left out of the balance" with scenarios {
  drawing = """
    roots 1000 kg 65%
      |
      v
    [Peel] — peels
      |
      v
    peeled
    """
  with_tool(() => {
    expect refusal(drawing).starts_with("line 4, column 8: this line isn't part of an arrow")
  })
}

test "a loss that's typed into a note isn't rubbed out with it" with scenarios {
  with_tool(() => {
    expect refusal("roots 1000 kg --> [Grate] --> mash \{? 950 kg}")
      == "line 1, column 36: braces are for deduced figures. If you measured \{? 950 kg}, write "
        + "just the figure"
  })
}

test "a water figure that's typed over a note isn't given to the next arrow" with scenarios {
  drawing = """
                              \{=800 kg}    \{=500 kg}
    roots 1000 kg 65% --> [Peel] ---> [Press] --> cake (product)
                            |   63% water |   \{?%}
                       \{?%} v        \{?%} v
                          peels         juice
                          200 kg        300 kg
    """
  with_tool(() => {
    expect refusal(drawing).starts_with(
      "line 3, column 29: \"63% water\" is as close to one arrow as to another. Move it"
    )
  })
}

test "a figure in a comment isn't taken for a measurement" with scenarios {
  with_tool(() => {
    expect refusal("roots --> [Grate] --> mash # 900 kg last week")
      == "line 1, column 23: a comment needs a line of its own"

    run = run_command("", input: "\u{a0}# 900 kg last week\nroots --> [Grate] --> mash")
    expect run.exit_code == 0 and results(run).contains("roots   into Grate      ? kg")
  })
}

test "a weight isn't taken for part of a name, and then deduced" with scenarios {
  with_tool(() => {
    expect refusal("roots1000kg --> [Grate] --> mash 350 kg")
      == "line 1, column 1: \"roots1000kg\" runs into a weight: put a space before the number"
    expect results(run_command("", input: "TME419 --> [Grate] --> mash 350 kg"))
      .contains("TME419  into Grate    =350 kg")
  })
}

test "half a tonne isn't taken for part of a name, and then deduced" with scenarios {
  with_tool(() => {
    expect refusal("roots ½ t --> [Grate] --> mash 450 kg").contains("can't read \"½\"")
    expect refusal("half a tonne --> [Grate] --> mash 450 kg").contains("\"tonne\" has no number")
  })
}

test "the weight of one bag, or a limit, isn't taken for what was measured" with scenarios {
  with_tool(() => {
    for label in ["roots 50 kg x20", "roots 50 kg each", "roots at least 500 kg", "roots ≤ 65%"] {
      expect refusal("{label} --> [Grate] --> mash").contains("give each figure as one number")
    }

    expect refusal("cake --> [Dry] <12% water\n           v\n         flour")
      .starts_with("line 1, column 16: ")
  })
}

test "a waste product isn't taken for the product" with scenarios {
  with_tool(() => {
    drawing = "roots 1000 kg --> [Peel] --> [Mill] --> flour\n"
      + "                    v\n"
      + "           waste product 200 kg"
    expect refusal(drawing).starts_with("line 3, column 12: to mark the product")
  })
}

test "the starch in the roots isn't taken for their water" with scenarios {
  with_tool(() => {
    expect refusal("roots 1000 kg, starch 25% --> [Grate] --> mash")
      == "line 1, column 1: this could be the share of \"starch\". If it's the share of water, write "
        + "\"25% water\""
  })
}

test "a yield isn't taken for the water in the flour" with scenarios {
  drawing = """
    roots 1000 kg 65% --> [Dry] --> flour, yield of 40%
                            |
                            v
                          steam 100%
    """
  with_tool(() => {
    expect refusal(drawing).starts_with("line 1, column 33: ")
      and refusal(drawing).contains("write \"40% water\"")
  })
}

test "a loss isn't taken for the water in what's lost" with scenarios {
  drawing = """
    roots 1000 kg --> [Peel] --> white
                        v
                      loss 5%
    """
  with_tool(() => {
    expect refusal(drawing)
      == "line 3, column 19: a percentage has to be the share of water in its own stream"
  })
}

test "a margin of the wrong kind, or one that's on its own, is refused" with scenarios {
  with_tool(() => {
    expect refusal("roots 800 kg ± 1% --> [Grate] --> mash")
      == "line 1, column 1: a weight's margin is in kg, g or t, and a water figure's is in %"
    expect refusal("roots 800 kg --> [Grate] --> mash\n± 5 kg")
      == "line 2, column 1: a margin has to come right after its figure, as in \"800 ± 5 kg\""
    expect refusal("roots 800 kg --> [Grate] --> mash  ± 5 kg")
      .starts_with("line 1, column 36: the margin in \"± 5 kg\" isn't beside an arrow")
  })
}

test "a second margins line is refused" with scenarios {
  with_tool(() => {
    expect refusal("margins: 1 kg\nmargins: 0.5%\n\nroots 800 kg --> [Grate] --> mash\n")
      == "line 2, column 1: there's already a margins line, on line 1"
  })
}

test "a margin and a measurement aren't taken for each other" with scenarios {
  drawing = each(
    "margins: 0.5%                    780 kg\n"
      + "roots 800 kg --> [Wash] ---------------------> [Grate] --> mash 500 kg\n",
    "margins: 0.5 kg\n         0.5%\nroots 1000 kg --> [Peel] --> flour\n",
    "margin: 0.5 kg\n"
      + "roots 65% water --> [Dry] --> chips 12% water\n"
      + "                      |\n"
      + "                      v\n"
      + "                    steam 100%\n",
    "roots 800 kg -/+ 5 kg --> [Grate] --> mash",
    "roots 800 ± 1% --> [Grate] --> mash",
  )
  with_tool(() => { expect refusal(drawing).contains("margin") })
}
