// These tests run the real main on a simulated machine.
import server/scenarios { CommandResult, run_command, start_command }

const dryer = """
  cake 100 kg, 50% --> [Dry] --> flour 25%
                         v
                    vapour 100%
  """

const sieve = """

  meal 50 kg -------> [Sift] -------> fine
                        |
                        v
                      coarse
  """

fn with_tool(scene: fn()) {
  scenarios.run(main, autostart: false, files: [("dryer", dryer)], scene)
}

fn results(run: CommandResult) -> Text {
  (_, some(text)) = run.stdout.cut_text("== Results ==\n\n") else panic("there are results")
  copy text.trim_end()
}

const pages = embed "end_to_end/pages/"

// Returns what's printed for a drawing. That has to be the whole of this file in end_to_end/pages/,
// and has to come out the same when it's read again.
fn checked_page(drawing: Str, file: Str, args: Str = "", exit_code: Int = 0) -> Text {
  page = pages.first_where(((name, _)) => name == file)?.1.utf8() else panic("there's such a page")
  expected = CommandResult { exit_code, stdout: page }
  expect run_command(args, input: drawing) == expected
  expect run_command(args, input: page) == expected
  copy page
}

// Returns the lines of the first item under "Measure next".
fn first_advice(page: Str) -> List<Text> {
  (_, some(list)) = page.cut_text("\n  1. ") else panic("there's advice")
  list.cut_text("\n  2. ").0.cut_text("\n\n").0.lines().map(line => copy line.trim())
}

test "a solved sheet has its streams, its steps and its yield" with scenarios {
  with_tool(() => {
    run = run_command("dryer")
    expect run.exit_code == 0 and run.stderr == ""
    expect run_command("", input: dryer) == run and run_command("-", input: dryer) == run
    expect results(run) == """
      Stream  Route         Weight  Water  Dry matter
      cake    into Dry      100 kg    50%      =50 kg
      flour   out of Dry  ~66.7 kg    25%      =50 kg
      vapour  out of Dry  ~33.3 kg   100%       =0 kg

      Step  State   Dry in  Dry out  Water in  Water out
      Dry   solved  =50 kg   =50 kg    =50 kg     =50 kg

      Yield of flour from cake: ~66.7% by weight, 100% by dry matter.

      Every stream is settled, so there's nothing more to weigh.

      = deduced   ~ deduced and rounded   ? unknown
      """
    expect results(run_command("--exact dryer")).contains("flour   out of Dry  =200/3 kg")
  })
}

test "an open sheet says what to measure" with scenarios {
  with_tool(() => {
    run = run_command("", input: sieve)
    expect run.exit_code == 0
    expect results(run) == """
      Stream  Route        Weight  Water  Dry matter
      meal    into Sift     50 kg     ?%        ? kg
      fine    out of Sift    ? kg     ?%        ? kg
      coarse  out of Sift    ? kg     ?%        ? kg

      Step  State  Dry in  Dry out  Water in  Water out
      Sift  open     ? kg     ? kg      ? kg       ? kg

      Yield of fine from meal: unknown by weight, unknown by dry matter.
      Yield of coarse from meal: unknown by weight, unknown by dry matter.
      For one overall yield, write "product" beside its arrow.

      Measure next, in this order:
        1. Weigh fine.
           That settles the weight of coarse.
        2. Test the water in meal.
        3. Test the water in fine.
           That settles the water in coarse.

      = deduced   ~ deduced and rounded   ? unknown
      """
  })
}

test "conflicts are reported together, with a gap that rounding can't hide" with scenarios {
  with_tool(() => {
    run = run_command("", input: "roots 800 kg 65% --> [Grate] --> mash 799.999 kg 60%")
    expect run.exit_code == 1
    expect results(run) == """
      Conflict 1: these figures can't all be true.
        roots      800 kg  the others make it ~800 kg (0.001 kg less)
        mash   799.999 kg  the others make it 800 kg (0.001 kg more)

      Conflict 2: these figures can't all be true.
        roots  65% water  the others make it 60% (5% less)
        mash   60% water  the others make it 65% (5% more)

      Nothing was adjusted or deduced. Check these figures, and look for a loss or a feed that
      has no arrow.
      """
  })
}

test "figures and conflicts are written into the drawing" with scenarios {
  with_tool(() => {
    solved = run_command("", input: "\n8 kg 65% ---> [Grate] ---------> mash").stdout
    expect solved.lines()[..3] == [
      "                       \{=8 kg}",
      "8 kg 65% ---> [Grate] ---------> mash",
      "                       \{=65%}",
    ]

    conflicted = run_command("", input: "\n8 kg ---------> [Grate] ---------> 7 kg").stdout
    expect conflicted.lines()[..3] == [
      "   \{conflict 1}       \{conflict 1}",
      "8 kg ---------> [Grate] ---------> 7 kg",
      "       \{?%}               \{?%}",
    ]
  })
}

test "what can't be read is refused, with nothing printed" with scenarios {
  with_tool(() => {
    expect run_command("x")
      == CommandResult { exit_code: 2, stderr: "flowsheet: \"x\": no such file or folder\n" }
    expect run_command("", input: "\na --> [A]") == CommandResult {
      exit_code: 2,
      stderr: "flowsheet: line 2, column 7: no arrow leaves [A]\n",
    }

    scenarios.write_file("latin", [u8(0xe9)])
    expect run_command("latin")
      == CommandResult { exit_code: 2, stderr: "flowsheet: the drawing isn't UTF-8 text\n" }
    expect run_command("--help").stdout.contains("usage")
  })
}

fn refusal(input: Str) -> Text {
  run = run_command("", input: input)
  expect run.exit_code == 2 and run.stdout == ""
  copy run.stderr.trim_prefix("flowsheet: ").trim_end()
}

test "a loss that's typed into a note isn't rubbed out with it" with scenarios {
  with_tool(() => {
    expect refusal("roots 1000 kg --> [Grate] --> mash \{? 950 kg}")
      == "line 1, column 36: braces are for deduced figures. If you measured \{? 950 kg}, write "
        + "just the figure"
  })
}

test "a weight isn't taken for part of a name, and then deduced" with scenarios {
  with_tool(() => {
    expect refusal("roots1000kg --> [Grate] --> mash 350 kg")
      == "line 1, column 1: \"roots1000kg\" runs into a weight: put a space before the number"
    expect results(run_command("", input: "TME419 --> [Grate] --> mash 350 kg"))
      .contains("TME419  into Grate    =350 kg")
  })
}

test "a waste product isn't taken for the product" with scenarios {
  with_tool(() => {
    drawing = "roots 1000 kg --> [Peel] --> [Mill] --> flour\n"
      + "                    v\n"
      + "           waste product 200 kg"
    expect refusal(drawing).starts_with("line 3, column 12: to mark the product")
  })
}

test "the starch in the roots isn't taken for their water" with scenarios {
  with_tool(() => {
    expect refusal("roots 1000 kg, starch 25% --> [Grate] --> mash")
      == "line 1, column 1: this could be the share of \"starch\". If it's the share of water, write "
        + "\"25% water\""
  })
}

test "the weight of one bag, or a limit, isn't taken for what was measured" with scenarios {
  with_tool(() => {
    for label in ["roots 50 kg x20", "roots 50 kg each", "roots at least 500 kg", "roots ≤ 65%"] {
      expect refusal("{label} --> [Grate] --> mash").contains("give each figure as one number")
    }

    expect refusal("cake --> [Dry] <12% water\n           v\n         flour")
      .starts_with("line 1, column 16: ")
  })
}

test "a figure in a comment isn't taken for a measurement" with scenarios {
  with_tool(() => {
    expect refusal("roots --> [Grate] --> mash # 900 kg last week")
      == "line 1, column 23: a comment needs a line of its own"

    run = run_command("", input: "\u{a0}# 900 kg last week\nroots --> [Grate] --> mash")
    expect run.exit_code == 0 and results(run).contains("roots   into Grate      ? kg")
  })
}

test "half a tonne isn't taken for part of a name, and then deduced" with scenarios {
  with_tool(() => {
    expect refusal("roots ½ t --> [Grate] --> mash 450 kg").contains("can't read \"½\"")
    expect refusal("half a tonne --> [Grate] --> mash 450 kg").contains("\"tonne\" has no number")
  })
}

test "peels on a slanting line aren't left out of the balance" with scenarios {
  with_tool(() => {
    drawing = "roots 100 kg --> [Peel] --> white roots\n"
      + "                    \\\n"
      + "                   peels"
    expect refusal(drawing).starts_with("line 2, column 21: this line isn't part of an arrow")
  })
}

test "a reader that goes away ends the tool with 141" with scenarios {
  with_tool(() => {
    process = start_command("dryer")
    process.close_output()
    expect process.wait_for_exit(1m) == 141
  })
}

test "margins give ranges, which are rubbed out again, and are in full with --exact"
    with scenarios {
  drawing = """
    roots
    1 t +/- 5 kg
    65% ± 0.5% water ----------> [Dry] ----------> chips 12 ± 1%
                                   |
                                   |
                                   v
                                 steam 100%
    """
  with_tool(() => {
    page = checked_page(drawing, "dryer_with_margins.txt")
    expect page.contains("\{385.7..410.1 kg}")
    exact = checked_page(page, "dryer_with_margins_exact.txt", args: "--exact")
    expect exact.contains("68655/178..23785/58 kg")
  })
}

test "a loss that's more than the margins is a conflict" with scenarios {
  drawing = """
    roots 800 ± 5 kg ----------------> [Grate] ----------------> mash 780 ± 2 kg
    """
  with_tool(() => {
    page = checked_page(drawing, "loss_beyond_margins.txt", exit_code: 1)
    expect page.contains("roots  800 ± 5 kg  the others allow at most 782 kg (18 kg less)")
  })
}

test "a margin of the wrong kind, or one that's on its own, is refused" with scenarios {
  with_tool(() => {
    expect refusal("roots 800 kg ± 1% --> [Grate] --> mash")
      == "line 1, column 1: a weight's margin is in kg, g or t, and a water figure's is in %"
    expect refusal("roots 800 kg --> [Grate] --> mash\n± 5 kg")
      == "line 2, column 1: a margin has to come right after its figure, as in \"800 ± 5 kg\""
    expect refusal("roots 800 kg --> [Grate] --> mash  ± 5 kg")
      .starts_with("line 1, column 36: the margin in \"± 5 kg\" isn't beside an arrow")
  })
}

test "two weights on an arrow both hold, and the table shows the first" with scenarios {
  with_tool(() => {
    text = results(run_command("", input: "roots 800 ± 5 kg, 806 ± 3 kg --> [Grate] --> mash"))
    expect text.starts_with("Gap 1: ") and text.contains("roots   into Grate     800 ± 5 kg")
    expect text.contains("mash    out of Grate  803..805 kg")
  })
}

test "an honest day's record has gaps, ranges and a yield" with scenarios {
  drawing = """
    margins: 0.5 kg, 0.1%

    roots
    1204 kg                 peeled 951 kg           cake 655 kg
    64.2% ------> [Peel] -----------------> [Press] ---------------> [Dry] ------> flour 402 kg
                    |                          |        45.5%          |           11.3%
                    |                          |                       |
                    |                          |                       |
                    v                          v                       v
                  peels 254 kg               juice                   steam 100%
                  79.4%
    """
  with_tool(() => {
    page = checked_page(drawing, "honest_day.txt")
    expect page.count("these figures agree only within their margins") == 2
    expect page.contains("Yield of flour from roots: 33.3..33.5% by weight")
  })
}

test "margins that only just meet leave single values" with scenarios {
  drawing = """
    margins: 5 kg, 2%

    roots 800 kg 60 ± 0% ----------> [Grate] ----------> mash 790 kg
    """
  with_tool(() => {
    page = checked_page(drawing, "margins_just_meet.txt")
    expect page.contains("mash    out of Grate  790 ± 5 kg   =60%     =318 kg")
  })
}

test "margins don't settle what goes round a loop" with scenarios {
  drawing = """
    margins: 1 kg, 0.5%

                                     rework
                         +-----------------------------+
                         |                             |
    chips                |                             |
    300 kg               v            meal             |
    12% ------------> [Mill] ---------------------> [Sift] ------------> flour
    """
  with_tool(() => {
    page = checked_page(drawing, "loop_with_margins.txt")
    expect page.contains("flour   out of Sift   299..301 kg")
    expect page.contains("rework  Sift to Mill         ? kg")
  })
}

test "a second margins line is refused" with scenarios {
  with_tool(() => {
    expect refusal("margins: 1 kg\nmargins: 0.5%\n\nroots 800 kg --> [Grate] --> mash\n")
      == "line 2, column 1: there's already a margins line, on line 1"
  })
}

test "on a five-step line, the first weighing is the flour, which settles the yield"
    with scenarios {
  drawing = """
    roots
    1200 kg         peeled           mash            cake          grits
    64% ---> [Peel] -------> [Grate] ------> [Press] ------> [Dry] -------> [Sift] -----> flour (product)
               |                                |              |              |
               |                                |              |              |
               v                                v              v              v
             peels                            juice          steam 100%     fibre
    """
  with_tool(() => {
    page = checked_page(drawing, "five_steps.txt")
    expect first_advice(page) == ["Weigh flour.", "That settles the yield by weight."]
  })
}

test "with margins too, and the weighing's other lines follow the yield's" with scenarios {
  drawing = """
    margins: 0.5 kg, 0.5%

    roots                          peeled
    1000 kg 65% -------> [Peel] -------------> [Dry] -------------> chips
                           |                     |
                           |                     |
                           v                     v
                         peels                 steam 100%
                         200 kg 70%
    """
  with_tool(() => {
    page = checked_page(drawing, "product_first_with_margins.txt")
    expect first_advice(page) == [
      "Weigh chips.",
      "That settles the yield by weight.",
      "That settles the weight of steam.",
      "That settles the water in chips.",
    ]
  })
}

test "wash water needn't be weighed for the yield" with scenarios {
  drawing = """
                       rinse 100%
                           |
                           |
    roots                  v        washed
    500 kg 62% -------> [Wash] -------------> [Press] -------------> cake (product)
                           |                     |
                           |                     |
                           v                     v
                          mud                  juice
    """
  with_tool(() => {
    page = checked_page(drawing, "wash_water.txt", args: "--exact")
    expect first_advice(page) == ["Weigh cake.", "That settles the yield by weight."]
  })
}

test "products that are added up get the usual advice" with scenarios {
  drawing = """
                                   cake
    mash 800 kg -------> [Press] -------------> [Sift] -------------> grits (product)
                            |                     |
                            |                     |
                            v                     v
                          juice                 fibre (product)
    """
  with_tool(() => {
    page = checked_page(drawing, "two_products.txt")
    expect first_advice(page) == ["Weigh cake.", "That settles the weight of juice."]
  })
}

test "several yield lines get the usual advice" with scenarios {
  drawing = """
                                   cake
    mash 800 kg -------> [Press] -------------> [Sift] -------------> grits
                            |                     |
                            |                     |
                            v                     v
                          juice                 fibre
    """
  with_tool(() => {
    page = checked_page(drawing, "two_yields.txt")
    expect first_advice(page) == ["Weigh cake.", "That settles the weight of juice."]
  })
}

test "a yield that's known with nothing weighed gets the usual advice" with scenarios {
  drawing = """
                                   mash
    roots 65% -------> [Grate] -------------> [Dry] -------------> flour 12%
                                                |
                                                |
                                                v
                                              steam 100%
    """
  with_tool(() => {
    page = checked_page(drawing, "yield_known.txt")
    expect first_advice(page)
      == ["Weigh roots.", "That settles the weight of mash, flour and steam."]
  })
}

test "a product that's been weighed gets the usual advice" with scenarios {
  drawing = """
                                   cake
    mash 800 kg -------> [Press] -------------> [Dry] -------------> flour 300 kg
                            |                     |
                            |                     |
                            v                     v
                          juice                 steam 100%
    """
  with_tool(() => {
    page = checked_page(drawing, "product_weighed.txt")
    expect first_advice(page) == ["Weigh cake.", "That settles the weight of juice and steam."]
  })
}

test "a water figure that's typed over a note isn't given to the next arrow" with scenarios {
  drawing = """
                              \{=800 kg}    \{=500 kg}
    roots 1000 kg 65% --> [Peel] ---> [Press] --> cake (product)
                            |   63% water |   \{?%}
                       \{?%} v        \{?%} v
                          peels         juice
                          200 kg        300 kg
    """
  with_tool(() => {
    expect refusal(drawing).starts_with(
      "line 3, column 29: \"63% water\" is as close to one arrow as to another. Move it"
    )
  })
}

test "a yield isn't taken for the water in the flour" with scenarios {
  drawing = """
    roots 1000 kg 65% --> [Dry] --> flour, yield of 40%
                            |
                            v
                          steam 100%
    """
  with_tool(() => {
    expect refusal(drawing).starts_with("line 1, column 33: ")
      and refusal(drawing).contains("write \"40% water\"")
  })
}

test "a small gap doesn't hide a larger loss" with scenarios {
  drawing = """
    margins: 5 kg

    roots 1000 kg --> [Peel] -----> [Grate] -----------> [Press] -----> [Sift] --> grits 470 kg (product)
                        |                     799 kg        |             |
                        v                                   v             v
                      peels 200 kg                        juice 300 kg  fibre 20 kg
    """
  with_tool(() => {
    page = checked_page(drawing, "two_gaps.txt")
    expect page.contains("(1 kg less)") and page.contains("(9 kg less)")
  })
}

test "a margin and a measurement aren't taken for each other" with scenarios {
  drawing = each(
    "margins: 0.5%                    780 kg\n"
      + "roots 800 kg --> [Wash] ---------------------> [Grate] --> mash 500 kg\n",
    "margins: 0.5 kg\n         0.5%\nroots 1000 kg --> [Peel] --> flour\n",
    "margin: 0.5 kg\n"
      + "roots 65% water --> [Dry] --> chips 12% water\n"
      + "                      |\n"
      + "                      v\n"
      + "                    steam 100%\n",
    "roots 800 kg -/+ 5 kg --> [Grate] --> mash",
    "roots 800 ± 1% --> [Grate] --> mash",
  )
  with_tool(() => { expect refusal(drawing).contains("margin") })
}

test "peels on a long dash aren't left out of the balance" with scenarios {
  drawing = """
    roots 1000 kg 65%
      |
      v
    [Peel] — peels
      |
      v
    peeled
    """
  with_tool(() => {
    expect refusal(drawing).starts_with("line 4, column 8: this line isn't part of an arrow")
  })
}

test "a dash between words, and losses that say what they are, are still read" with scenarios {
  drawing = """
    roots — fresh
    1000 kg 65% --> [Peel] ---------> [Press] ---------> [Dry] ---------> flour (product)
                      |       63%        | 300 kg          |              12%
                      |                  |                 |
                      v                  v                 v
                    peels 200 kg       loss 95% water    lost 100%
    """
  with_tool(() => {
    page = checked_page(drawing, "dash_and_losses.txt")
    expect page.contains("roots fresh    into Peel")
    expect page.contains("loss           out of Press      300 kg     95%")
  })
}
