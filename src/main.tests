// These tests run the real main on a simulated machine.
import server/scenarios { CommandResult, run_command, start_command }

const dryer = """
  cake 100 kg, 50% --> [Dry] --> flour 25%
                         v
                    vapour 100%
  """

const sieve = """

  meal 50 kg -------> [Sift] -------> fine
                        |
                        v
                      coarse
  """

fn with_tool(scene: fn()) {
  scenarios.run(main, autostart: false, files: [("dryer", dryer)], scene)
}

fn results(run: CommandResult) -> Text {
  (_, some(text)) = run.stdout.cut_text("== Results ==\n\n") else panic("there are results")
  copy text.trim_end()
}

test "a solved sheet has its streams, its steps and its yield" with scenarios {
  with_tool(() => {
    run = run_command("dryer")
    expect run.exit_code == 0 and run.stderr == ""
    expect run_command("", input: dryer) == run and run_command("-", input: dryer) == run
    expect results(run) == """
      Stream  Route         Weight  Water  Dry matter
      cake    into Dry      100 kg    50%      =50 kg
      flour   out of Dry  ~66.7 kg    25%      =50 kg
      vapour  out of Dry  ~33.3 kg   100%       =0 kg

      Step  State   Dry in  Dry out  Water in  Water out
      Dry   solved  =50 kg   =50 kg    =50 kg     =50 kg

      Yield of flour from cake: ~66.7% by weight, 100% by dry matter.

      Every stream is settled, so there's nothing more to weigh.

      = deduced   ~ deduced and rounded   ? unknown
      """
    expect results(run_command("--exact dryer")).contains("flour   out of Dry  =200/3 kg")
  })
}

test "an open sheet says what to measure" with scenarios {
  with_tool(() => {
    run = run_command("", input: sieve)
    expect run.exit_code == 0
    expect results(run) == """
      Stream  Route        Weight  Water  Dry matter
      meal    into Sift     50 kg     ?%        ? kg
      fine    out of Sift    ? kg     ?%        ? kg
      coarse  out of Sift    ? kg     ?%        ? kg

      Step  State  Dry in  Dry out  Water in  Water out
      Sift  open     ? kg     ? kg      ? kg       ? kg

      Yield of fine from meal: unknown by weight, unknown by dry matter.
      Yield of coarse from meal: unknown by weight, unknown by dry matter.
      For one overall yield, write "product" beside its arrow.

      Measure next, in this order:
        1. Weigh fine.
           That settles the weight of coarse.
        2. Test the water in meal.
        3. Test the water in fine.
           That settles the water in coarse.

      = deduced   ~ deduced and rounded   ? unknown
      """
  })
}

test "conflicts are reported together, with a gap that rounding can't hide" with scenarios {
  with_tool(() => {
    run = run_command("", input: "roots 800 kg 65% --> [Grate] --> mash 799.999 kg 60%")
    expect run.exit_code == 1
    expect results(run) == """
      Conflict 1: these figures can't all be true.
        roots      800 kg  the others make it ~800 kg (0.001 kg less)
        mash   799.999 kg  the others make it 800 kg (0.001 kg more)

      Conflict 2: these figures can't all be true.
        roots  65% water  the others make it 60% (5% less)
        mash   60% water  the others make it 65% (5% more)

      Nothing was adjusted or deduced. Check these figures, and look for a loss or a feed that
      has no arrow.
      """
  })
}

test "figures and conflicts are written into the drawing" with scenarios {
  with_tool(() => {
    solved = run_command("", input: "\n8 kg 65% ---> [Grate] ---------> mash").stdout
    expect solved.lines()[..3] == [
      "                       \{=8 kg}",
      "8 kg 65% ---> [Grate] ---------> mash",
      "                       \{=65%}",
    ]

    conflicted = run_command("", input: "\n8 kg ---------> [Grate] ---------> 7 kg").stdout
    expect conflicted.lines()[..3] == [
      "   \{conflict 1}       \{conflict 1}",
      "8 kg ---------> [Grate] ---------> 7 kg",
      "       \{?%}               \{?%}",
    ]
  })
}

test "what can't be read is refused, with nothing printed" with scenarios {
  with_tool(() => {
    expect run_command("x")
      == CommandResult { exit_code: 2, stderr: "flowsheet: \"x\": no such file or folder\n" }
    expect run_command("", input: "\na --> [A]") == CommandResult {
      exit_code: 2,
      stderr: "flowsheet: line 2, column 7: no arrow leaves [A]\n",
    }

    scenarios.write_file("latin", [u8(0xe9)])
    expect run_command("latin")
      == CommandResult { exit_code: 2, stderr: "flowsheet: the drawing isn't UTF-8 text\n" }
    expect run_command("--help").stdout.contains("usage")
  })
}

fn refusal(input: Str) -> Text {
  run = run_command("", input: input)
  expect run.exit_code == 2 and run.stdout == ""
  copy run.stderr.trim_prefix("flowsheet: ").trim_end()
}

test "a loss that's typed into a note isn't rubbed out with it" with scenarios {
  with_tool(() => {
    expect refusal("roots 1000 kg --> [Grate] --> mash \{? 950 kg}")
      == "line 1, column 36: braces are for deduced figures. If you measured \{? 950 kg}, write "
        + "just the figure"
  })
}

test "a weight isn't taken for part of a name, and then deduced" with scenarios {
  with_tool(() => {
    expect refusal("roots1000kg --> [Grate] --> mash 350 kg")
      == "line 1, column 1: \"roots1000kg\" runs into a weight: put a space before the number"
    expect results(run_command("", input: "TME419 --> [Grate] --> mash 350 kg"))
      .contains("TME419  into Grate    =350 kg")
  })
}

test "a waste product isn't taken for the product" with scenarios {
  with_tool(() => {
    drawing = "roots 1000 kg --> [Peel] --> [Mill] --> flour\n"
      + "                    v\n"
      + "           waste product 200 kg"
    expect refusal(drawing).starts_with("line 3, column 12: to mark the product")
  })
}

test "the starch in the roots isn't taken for their water" with scenarios {
  with_tool(() => {
    expect refusal("roots 1000 kg, starch 25% --> [Grate] --> mash")
      == "line 1, column 1: this could be the share of \"starch\". If it's the share of water, write "
        + "\"25% water\""
  })
}

test "the weight of one bag, or a limit, isn't taken for what was measured" with scenarios {
  with_tool(() => {
    for label in ["roots 50 kg x20", "roots 50 kg each", "roots at least 500 kg", "roots ≤ 65%"] {
      expect refusal("{label} --> [Grate] --> mash").contains("give each figure as one number")
    }

    expect refusal("cake --> [Dry] <12% water\n           v\n         flour")
      .starts_with("line 1, column 16: ")
  })
}

test "a figure in a comment isn't taken for a measurement" with scenarios {
  with_tool(() => {
    expect refusal("roots --> [Grate] --> mash # 900 kg last week")
      == "line 1, column 23: a comment needs a line of its own"

    run = run_command("", input: "\u{a0}# 900 kg last week\nroots --> [Grate] --> mash")
    expect run.exit_code == 0 and results(run).contains("roots   into Grate      ? kg")
  })
}

test "half a tonne isn't taken for part of a name, and then deduced" with scenarios {
  with_tool(() => {
    expect refusal("roots ½ t --> [Grate] --> mash 450 kg").contains("can't read \"½\"")
    expect refusal("half a tonne --> [Grate] --> mash 450 kg").contains("\"tonne\" has no number")
  })
}

test "peels on a slanting line aren't left out of the balance" with scenarios {
  with_tool(() => {
    drawing = "roots 100 kg --> [Peel] --> white roots\n"
      + "                    \\\n"
      + "                   peels"
    expect refusal(drawing).starts_with("line 2, column 21: this line isn't part of an arrow")
  })
}

test "a reader that goes away ends the tool with 141" with scenarios {
  with_tool(() => {
    process = start_command("dryer")
    process.close_output()
    expect process.wait_for_exit(1m) == 141
  })
}

test "margins give ranges, which are rubbed out again, and are in full with --exact"
    with scenarios {
  drawing = """
    roots
    1 t +/- 5 kg
    65% ± 0.5% water ----------> [Dry] ----------> chips 12 ± 1%
                                   |
                                   |
                                   v
                                 steam 100%
    """
  page = """
    roots
    1 t +/- 5 kg                    \{385.7..410.1 kg}
    65% ± 0.5% water ----------> [Dry] ----------> chips 12 ± 1%
                                   |
                                   | \{588.9..615.5 kg}
                                   v
                                 steam 100%

    == Results ==

    Stream  Route                Weight      Water       Dry matter
    roots   into Dry        1000 ± 5 kg  65 ± 0.5%  343.2..356.8 kg
    chips   out of Dry  385.7..410.1 kg    12 ± 1%  343.2..356.8 kg
    steam   out of Dry  588.9..615.5 kg       100%            =0 kg

    Step  State            Dry in          Dry out         Water in        Water out
    Dry   solved  343.2..356.8 kg  343.2..356.8 kg  641.7..658.3 kg  641.7..658.3 kg

    Yield of chips from roots: 38.7..40.9% by weight, 100% by dry matter.

    To narrow the ranges, weigh chips.

    = deduced   ~ deduced and rounded   ? unknown   a..b range
    """
  exact = """
    Stream  Route                          Weight      Water           Dry matter
    roots   into Dry                  1000 ± 5 kg  65 ± 0.5%  343.275..356.775 kg
    chips   out of Dry     68655/178..23785/58 kg    12 ± 1%  343.275..356.775 kg
    steam   out of Dry  102485/174..109545/178 kg       100%                =0 kg

    Step  State                Dry in              Dry out             Water in            Water out
    Dry   solved  343.275..356.775 kg  343.275..356.775 kg  641.775..658.275 kg  641.775..658.275 kg

    Yield of chips from roots: 3450/89..3550/87% by weight, 100% by dry matter.

    To narrow the ranges, weigh chips.

    = deduced   ~ deduced and rounded   ? unknown   a..b range
    """
  with_tool(() => {
    expect run_command("", input: drawing) == CommandResult { stdout: "{page}\n" }
    expect run_command("", input: page) == run_command("", input: drawing)
    expect run_command("--exact", input: page)
      == CommandResult { stdout: "{page.cut_text("Stream").0}{exact}\n" }
  })
}

test "a loss that's more than the margins is a conflict" with scenarios {
  drawing = """
    roots 800 ± 5 kg ----------------> [Grate] ----------------> mash 780 ± 2 kg
    """
  page = """
    roots 800 ± 5 kg ----------------> [Grate] ----------------> mash 780 ± 2 kg
                \{?%}   \{conflict 1}              \{conflict 1}    \{?%}

    == Results ==

    Conflict 1: these figures can't all be true.
      roots  800 ± 5 kg  the others allow at most 782 kg (18 kg less)
      mash   780 ± 2 kg  the others need at least 795 kg (15 kg more)

    Nothing was adjusted or deduced. Check these figures, and look for a loss or a feed that
    has no arrow.
    """
  with_tool(() => {
    expect run_command("", input: drawing) == CommandResult { exit_code: 1, stdout: "{page}\n" }
    expect run_command("", input: page) == run_command("", input: drawing)
  })
}

test "a margin of the wrong kind, or one that's on its own, is refused" with scenarios {
  with_tool(() => {
    expect refusal("roots 800 kg ± 1% --> [Grate] --> mash")
      == "line 1, column 1: a weight's margin is in kg, g or t, and a water figure's is in %"
    expect refusal("roots 800 kg --> [Grate] --> mash\n± 5 kg")
      == "line 2, column 1: a margin has to come right after its figure, as in \"800 ± 5 kg\""
    expect refusal("roots 800 kg --> [Grate] --> mash  ± 5 kg")
      .starts_with("line 1, column 36: the margin in \"± 5 kg\" isn't beside an arrow")
  })
}

test "two weights on an arrow both hold, and the table shows the first" with scenarios {
  with_tool(() => {
    text = results(run_command("", input: "roots 800 ± 5 kg, 806 ± 3 kg --> [Grate] --> mash"))
    expect text.starts_with("Gap 1: ") and text.contains("roots   into Grate     800 ± 5 kg")
    expect text.contains("mash    out of Grate  803..805 kg")
  })
}

test "an honest day's record has gaps, ranges and a yield" with scenarios {
  drawing = """
    margins: 0.5 kg, 0.1%

    roots
    1204 kg                 peeled 951 kg           cake 655 kg
    64.2% ------> [Peel] -----------------> [Press] ---------------> [Dry] ------> flour 402 kg
                    |                          |        45.5%          |           11.3%
                    |                          |                       |
                    |                          |                       |
                    v                          v                       v
                  peels 254 kg               juice                   steam 100%
                  79.4%
    """
  page = """
    margins: 0.5 kg, 0.1%

    roots
    1204 kg                 peeled 951 kg           cake 655 kg
    64.2% ------> [Peel] -----------------> [Press] ---------------> [Dry] ------> flour 402 kg
                    |      \{59.9..60.4%}       |        45.5%          |           11.3%
                    |                          |                       |
                    |                          | \{295..296.5 kg}       | \{252..254 kg}
                    v                          v \{91.7..93.3%}         v
                  peels 254 kg               juice                   steam 100%
                  79.4%

    == Results ==

    Gap 1: these figures agree only within their margins.
      roots   1204 kg  the others make it 1205 kg (1 kg more)
      peeled   951 kg  the others make it 950 kg (1 kg less)
      peels    254 kg  the others make it 253 kg (1 kg less)

    Gap 2: these figures agree only within their margins.
      cake        655 kg  the others make it ~654.3 kg (~0.736 kg less)
      cake   45.5% water  the others make it ~45.6% (~0.0612% more)
      flour       402 kg  the others make it ~402.5 kg (~0.452 kg more)
      flour  11.3% water  the others make it ~11.2% (~0.0998% less)
      steam   100% water  the others make it ~99.8% (~0.158% less)

    Stream  Route                 Weight        Water       Dry matter
    roots   into Peel      1204 ± 0.5 kg  64.2 ± 0.1%  429.8..432.5 kg
    peeled  Peel to Press   951 ± 0.5 kg  59.9..60.4%  377.3..380.5 kg
    cake    Press to Dry    655 ± 0.5 kg  45.5 ± 0.1%    356..357.5 kg
    flour   out of Dry      402 ± 0.5 kg  11.3 ± 0.1%    356..357.5 kg
    peels   out of Peel     254 ± 0.5 kg  79.4 ± 0.1%    51.9..52.6 kg
    juice   out of Press   295..296.5 kg  91.7..93.3%    19.9..24.4 kg
    steam   out of Dry       252..254 kg         100%            =0 kg

    Step   State            Dry in          Dry out         Water in        Water out
    Peel   solved  429.8..432.5 kg  429.8..432.5 kg  771.7..774.5 kg  771.7..774.5 kg
    Press  solved  377.3..380.5 kg  377.3..380.5 kg  570.1..573.5 kg  570.1..573.5 kg
    Dry    solved    356..357.5 kg    356..357.5 kg    297.1..299 kg    297.1..299 kg

    Yield of flour from roots: 33.3..33.5% by weight, 82.3..83.2% by dry matter.

    To narrow the ranges, weigh juice.

    = deduced   ~ deduced and rounded   ? unknown   a..b range
    """
  with_tool(() => {
    expect run_command("", input: drawing) == CommandResult { stdout: "{page}\n" }
    expect run_command("", input: page) == run_command("", input: drawing)
  })
}

test "margins that only just meet leave single values" with scenarios {
  drawing = """
    margins: 5 kg, 2%

    roots 800 kg 60 ± 0% ----------> [Grate] ----------> mash 790 kg
    """
  page = """
    margins: 5 kg, 2%
                                               \{=60%}
    roots 800 kg 60 ± 0% ----------> [Grate] ----------> mash 790 kg

    == Results ==

    Gap 1: these figures agree only within their margins.
      roots  800 kg  the others make it 790 kg (10 kg less)
      mash   790 kg  the others make it 800 kg (10 kg more)

    Stream  Route             Weight  Water  Dry matter
    roots   into Grate    800 ± 5 kg    60%     =318 kg
    mash    out of Grate  790 ± 5 kg   =60%     =318 kg

    Step   State    Dry in  Dry out  Water in  Water out
    Grate  solved  =318 kg  =318 kg   =477 kg    =477 kg

    Yield of mash from roots: 100% by weight, 100% by dry matter.

    Every stream is settled, so there's nothing more to weigh.

    = deduced   ~ deduced and rounded   ? unknown
    """
  with_tool(() => {
    expect run_command("", input: drawing) == CommandResult { stdout: "{page}\n" }
    expect run_command("", input: page) == run_command("", input: drawing)
  })
}

test "margins don't settle what goes round a loop" with scenarios {
  drawing = """
    margins: 1 kg, 0.5%

                                     rework
                         +-----------------------------+
                         |                             |
    chips                |                             |
    300 kg               v            meal             |
    12% ------------> [Mill] ---------------------> [Sift] ------------> flour
    """
  page = """
    margins: 1 kg, 0.5%

                                     rework
                         +-----------------------------+
                         |           \{? kg}  \{?%}      |
    chips                |                             |
    300 kg               v            meal             |   \{299..301 kg}
    12% ------------> [Mill] ---------------------> [Sift] ------------> flour
                              \{?%}  \{? kg}                 \{11.5..12.5%}

    == Results ==

    Stream  Route              Weight        Water       Dry matter
    rework  Sift to Mill         ? kg           ?%             ? kg
    chips   into Mill      300 ± 1 kg    12 ± 0.5%  261.6..266.4 kg
    meal    Mill to Sift         ? kg           ?%             ? kg
    flour   out of Sift   299..301 kg  11.5..12.5%  261.6..266.4 kg

    Step  State  Dry in  Dry out  Water in  Water out
    Mill  open     ? kg     ? kg      ? kg       ? kg
    Sift  open     ? kg     ? kg      ? kg       ? kg

    Yield of flour from chips: 100% by weight, 100% by dry matter.

    Measure next, in this order:
      1. Weigh rework.
         That settles the weight of meal.
      2. Test the water in rework.
         That settles the water in meal.

    = deduced   ~ deduced and rounded   ? unknown   a..b range
    """
  with_tool(() => {
    expect run_command("", input: drawing) == CommandResult { stdout: "{page}\n" }
    expect run_command("", input: page) == run_command("", input: drawing)
  })
}

test "a second margins line is refused" with scenarios {
  with_tool(() => {
    expect refusal("margins: 1 kg\nmargins: 0.5%\n\nroots 800 kg --> [Grate] --> mash\n")
      == "line 2, column 1: there's already a margins line, on line 1"
  })
}

test "on a five-step line, the first weighing is the flour, which settles the yield"
    with scenarios {
  drawing = """
    roots
    1200 kg         peeled           mash            cake          grits
    64% ---> [Peel] -------> [Grate] ------> [Press] ------> [Dry] -------> [Sift] -----> flour (product)
               |                                |              |              |
               |                                |              |              |
               v                                v              v              v
             peels                            juice          steam 100%     fibre
    """
  page = """
    roots           \{?%}             \{?%}            \{?%}           \{?%}
    1200 kg         peeled           mash            cake          grits          \{? kg}
    64% ---> [Peel] -------> [Grate] ------> [Press] ------> [Dry] -------> [Sift] -----> flour (product)
               |    \{? kg}           \{? kg}     |    \{? kg}    |   \{? kg}     |    \{?%}
        \{? kg} |                           \{?%} |              |         \{?%} |
          \{?%} v                         \{? kg} v       \{? kg} v       \{? kg} v
             peels                            juice          steam 100%     fibre

    == Results ==

    Stream  Route            Weight  Water  Dry matter
    roots   into Peel       1200 kg    64%     =432 kg
    peeled  Peel to Grate      ? kg     ?%        ? kg
    mash    Grate to Press     ? kg     ?%        ? kg
    cake    Press to Dry       ? kg     ?%        ? kg
    grits   Dry to Sift        ? kg     ?%        ? kg
    flour   out of Sift        ? kg     ?%        ? kg
    peels   out of Peel        ? kg     ?%        ? kg
    juice   out of Press       ? kg     ?%        ? kg
    steam   out of Dry         ? kg   100%       =0 kg
    fibre   out of Sift        ? kg     ?%        ? kg

    Step   State   Dry in  Dry out  Water in  Water out
    Peel   open   =432 kg  =432 kg   =768 kg    =768 kg
    Grate  open      ? kg     ? kg      ? kg       ? kg
    Press  open      ? kg     ? kg      ? kg       ? kg
    Dry    open      ? kg     ? kg      ? kg       ? kg
    Sift   open      ? kg     ? kg      ? kg       ? kg

    Yield of flour from roots: unknown by weight, unknown by dry matter.

    Measure next, in this order:
      1. Weigh flour.
         That settles the yield by weight.
      2. Weigh peeled.
         That settles the weight of mash and peels.
      3. Weigh cake.
         That settles the weight of juice.
      4. Weigh grits.
         That settles the weight of steam and fibre.
      5. Test the water in peeled.
         That settles the water in mash and peels.
      6. Test the water in cake.
         That settles the water in grits and juice.
      7. Test the water in flour.
         That settles the water in fibre.

    = deduced   ~ deduced and rounded   ? unknown
    """
  with_tool(() => {
    expect run_command("", input: drawing) == CommandResult { stdout: "{page}\n" }
  })
}

test "with margins too, and the weighing's other lines follow the yield's" with scenarios {
  drawing = """
    margins: 0.5 kg, 0.5%

    roots                          peeled
    1000 kg 65% -------> [Peel] -------------> [Dry] -------------> chips
                           |                     |
                           |                     |
                           v                     v
                         peels                 steam 100%
                         200 kg 70%
    """
  page = """
    margins: 0.5 kg, 0.5%
                                   \{62.9..64.6%}
    roots                          peeled               \{? kg}
    1000 kg 65% -------> [Peel] -------------> [Dry] -------------> chips
                           |    \{799..801 kg}    |       \{?%}
                           |                     | \{? kg}
                           v                     v
                         peels                 steam 100%
                         200 kg 70%

    == Results ==

    Stream  Route               Weight        Water       Dry matter
    roots   into Peel    1000 ± 0.5 kg    65 ± 0.5%  344.8..355.2 kg
    peeled  Peel to Dry    799..801 kg  62.9..64.6%  283.6..296.4 kg
    chips   out of Dry            ? kg           ?%  283.6..296.4 kg
    peels   out of Peel   200 ± 0.5 kg    70 ± 0.5%    58.8..61.2 kg
    steam   out of Dry            ? kg         100%            =0 kg

    Step  State            Dry in          Dry out         Water in        Water out
    Peel  solved  344.8..355.2 kg  344.8..355.2 kg  644.6..655.4 kg  644.6..655.4 kg
    Dry   open    283.6..296.4 kg  283.6..296.4 kg  503.3..516.7 kg  503.3..516.7 kg

    Yield of chips from roots: unknown by weight, 82.2..83.5% by dry matter.

    Measure next, in this order:
      1. Weigh chips.
         That settles the yield by weight.
         That settles the weight of steam.
         That settles the water in chips.

    = deduced   ~ deduced and rounded   ? unknown   a..b range
    """
  with_tool(() => {
    expect run_command("", input: drawing) == CommandResult { stdout: "{page}\n" }
  })
}

test "wash water needn't be weighed for the yield" with scenarios {
  drawing = """
                       rinse 100%
                           |
                           |
    roots                  v        washed
    500 kg 62% -------> [Wash] -------------> [Press] -------------> cake (product)
                           |                     |
                           |                     |
                           v                     v
                          mud                  juice
    """
  page = """
                       rinse 100%
                           |
                    \{? kg} |
    roots                  v        washed               \{? kg}
    500 kg 62% -------> [Wash] -------------> [Press] -------------> cake (product)
                           |      \{? kg}  \{?%}   |        \{?%}
                    \{? kg} |                     | \{? kg}
                      \{?%} v                     v \{?%}
                          mud                  juice

    == Results ==

    Stream  Route          Weight  Water  Dry matter
    rinse   into Wash        ? kg   100%       =0 kg
    roots   into Wash      500 kg    62%     =190 kg
    washed  Wash to Press    ? kg     ?%        ? kg
    cake    out of Press     ? kg     ?%        ? kg
    mud     out of Wash      ? kg     ?%        ? kg
    juice   out of Press     ? kg     ?%        ? kg

    Step   State   Dry in  Dry out  Water in  Water out
    Wash   open   =190 kg  =190 kg      ? kg       ? kg
    Press  open      ? kg     ? kg      ? kg       ? kg

    Yield of cake from roots: unknown by weight, unknown by dry matter.

    Measure next, in this order:
      1. Weigh cake.
         That settles the yield by weight.
      2. Weigh washed.
         That settles the weight of juice.
      3. Weigh rinse.
         That settles the weight of mud.
      4. Test the water in washed.
         That settles the water in mud.
      5. Test the water in cake.
         That settles the water in juice.

    = deduced   ~ deduced and rounded   ? unknown
    """
  with_tool(() => {
    expect run_command("--exact", input: drawing) == CommandResult { stdout: "{page}\n" }
  })
}

test "products that are added up get the usual advice" with scenarios {
  drawing = """
                                   cake
    mash 800 kg -------> [Press] -------------> [Sift] -------------> grits (product)
                            |                     |
                            |                     |
                            v                     v
                          juice                 fibre (product)
    """
  page = """
                 \{?%}              cake  \{?%}             \{? kg}
    mash 800 kg -------> [Press] -------------> [Sift] -------------> grits (product)
                            |       \{? kg}        |        \{?%}
                     \{? kg} |              \{? kg} |
                       \{?%} v                \{?%} v
                          juice                 fibre (product)

    == Results ==

    Stream  Route          Weight  Water  Dry matter
    mash    into Press     800 kg     ?%        ? kg
    cake    Press to Sift    ? kg     ?%        ? kg
    grits   out of Sift      ? kg     ?%        ? kg
    juice   out of Press     ? kg     ?%        ? kg
    fibre   out of Sift      ? kg     ?%        ? kg

    Step   State  Dry in  Dry out  Water in  Water out
    Press  open     ? kg     ? kg      ? kg       ? kg
    Sift   open     ? kg     ? kg      ? kg       ? kg

    Yield of grits and fibre from mash: unknown by weight, unknown by dry matter.

    Measure next, in this order:
      1. Weigh cake.
         That settles the weight of juice.
      2. Weigh grits.
         That settles the weight of fibre.
      3. Test the water in mash.
      4. Test the water in cake.
         That settles the water in juice.
      5. Test the water in grits.
         That settles the water in fibre.

    = deduced   ~ deduced and rounded   ? unknown
    """
  with_tool(() => {
    expect run_command("", input: drawing) == CommandResult { stdout: "{page}\n" }
  })
}

test "several yield lines get the usual advice" with scenarios {
  drawing = """
                                   cake
    mash 800 kg -------> [Press] -------------> [Sift] -------------> grits
                            |                     |
                            |                     |
                            v                     v
                          juice                 fibre
    """
  page = """
                 \{?%}              cake  \{?%}             \{? kg}
    mash 800 kg -------> [Press] -------------> [Sift] -------------> grits
                            |       \{? kg}        |        \{?%}
                     \{? kg} |              \{? kg} |
                       \{?%} v                \{?%} v
                          juice                 fibre

    == Results ==

    Stream  Route          Weight  Water  Dry matter
    mash    into Press     800 kg     ?%        ? kg
    cake    Press to Sift    ? kg     ?%        ? kg
    grits   out of Sift      ? kg     ?%        ? kg
    juice   out of Press     ? kg     ?%        ? kg
    fibre   out of Sift      ? kg     ?%        ? kg

    Step   State  Dry in  Dry out  Water in  Water out
    Press  open     ? kg     ? kg      ? kg       ? kg
    Sift   open     ? kg     ? kg      ? kg       ? kg

    Yield of grits from mash: unknown by weight, unknown by dry matter.
    Yield of fibre from mash: unknown by weight, unknown by dry matter.
    For one overall yield, write "product" beside its arrow.

    Measure next, in this order:
      1. Weigh cake.
         That settles the weight of juice.
      2. Weigh grits.
         That settles the weight of fibre.
      3. Test the water in mash.
      4. Test the water in cake.
         That settles the water in juice.
      5. Test the water in grits.
         That settles the water in fibre.

    = deduced   ~ deduced and rounded   ? unknown
    """
  with_tool(() => {
    expect run_command("", input: drawing) == CommandResult { stdout: "{page}\n" }
  })
}

test "a yield that's known with nothing weighed gets the usual advice" with scenarios {
  drawing = """
                                   mash
    roots 65% -------> [Grate] -------------> [Dry] -------------> flour 12%
                                                |
                                                |
                                                v
                                              steam 100%
    """
  page = """
              \{? kg}               mash  \{=65%}        \{? kg}
    roots 65% -------> [Grate] -------------> [Dry] -------------> flour 12%
                                  \{? kg}        |
                                         \{? kg} |
                                                v
                                              steam 100%

    == Results ==

    Stream  Route         Weight  Water  Dry matter
    roots   into Grate      ? kg    65%        ? kg
    mash    Grate to Dry    ? kg   =65%        ? kg
    flour   out of Dry      ? kg    12%        ? kg
    steam   out of Dry      ? kg   100%       =0 kg

    Step   State  Dry in  Dry out  Water in  Water out
    Grate  open     ? kg     ? kg      ? kg       ? kg
    Dry    open     ? kg     ? kg      ? kg       ? kg

    Yield of flour from roots: ~39.8% by weight, 100% by dry matter.

    Measure next, in this order:
      1. Weigh roots.
         That settles the weight of mash, flour and steam.

    = deduced   ~ deduced and rounded   ? unknown
    """
  with_tool(() => {
    expect run_command("", input: drawing) == CommandResult { stdout: "{page}\n" }
  })
}

test "a product that's been weighed gets the usual advice" with scenarios {
  drawing = """
                                   cake
    mash 800 kg -------> [Press] -------------> [Dry] -------------> flour 300 kg
                            |                     |
                            |                     |
                            v                     v
                          juice                 steam 100%
    """
  page = """
                 \{?%}              cake  \{?%}             \{?%}
    mash 800 kg -------> [Press] -------------> [Dry] -------------> flour 300 kg
                            |       \{? kg}        |
                     \{? kg} |              \{? kg} |
                       \{?%} v                     v
                          juice                 steam 100%

    == Results ==

    Stream  Route         Weight  Water  Dry matter
    mash    into Press    800 kg     ?%        ? kg
    cake    Press to Dry    ? kg     ?%        ? kg
    flour   out of Dry    300 kg     ?%        ? kg
    juice   out of Press    ? kg     ?%        ? kg
    steam   out of Dry      ? kg   100%       =0 kg

    Step   State  Dry in  Dry out  Water in  Water out
    Press  open     ? kg     ? kg      ? kg       ? kg
    Dry    open     ? kg     ? kg      ? kg       ? kg

    Yield of flour from mash: 37.5% by weight, unknown by dry matter.

    Measure next, in this order:
      1. Weigh cake.
         That settles the weight of juice and steam.
      2. Test the water in cake.
         That settles the water in flour.
      3. Test the water in mash.
         That settles the water in juice.

    = deduced   ~ deduced and rounded   ? unknown
    """
  with_tool(() => {
    expect run_command("", input: drawing) == CommandResult { stdout: "{page}\n" }
  })
}

test "a water figure that's typed over a note isn't given to the next arrow" with scenarios {
  drawing = """
                              \{=800 kg}    \{=500 kg}
    roots 1000 kg 65% --> [Peel] ---> [Press] --> cake (product)
                            |   63% water |   \{?%}
                       \{?%} v        \{?%} v
                          peels         juice
                          200 kg        300 kg
    """
  with_tool(() => {
    expect refusal(drawing).starts_with(
      "line 3, column 29: \"63% water\" is as close to one arrow as to another. Move it"
    )
  })
}

test "a yield isn't taken for the water in the flour" with scenarios {
  drawing = """
    roots 1000 kg 65% --> [Dry] --> flour, yield of 40%
                            |
                            v
                          steam 100%
    """
  with_tool(() => {
    expect refusal(drawing).starts_with("line 1, column 33: ")
      and refusal(drawing).contains("write \"40% water\"")
  })
}

test "a small gap doesn't hide a larger loss" with scenarios {
  drawing = """
    margins: 5 kg

    roots 1000 kg --> [Peel] -----> [Grate] -----------> [Press] -----> [Sift] --> grits 470 kg (product)
                        |                     799 kg        |             |
                        v                                   v             v
                      peels 200 kg                        juice 300 kg  fibre 20 kg
    """
  page = """
    margins: 5 kg
                 \{?%}      \{794..804 kg}           \{?%}            \{489..500 kg}      \{?%}
    roots 1000 kg --> [Peel] ---------> [Grate] -----------> [Press] ---------> [Sift] --> grits 470 kg (product)
                        |      \{?%}               799 kg        |      \{?%}       |
                   \{?%} v                                  \{?%} v            \{?%} v
                      peels 200 kg                            juice 300 kg      fibre 20 kg

    == Results ==

    Gap 1: these figures agree only within their margins.
      roots           1000 kg  the others make it 999 kg (1 kg less)
      Grate to Press   799 kg  the others make it 800 kg (1 kg more)
      peels            200 kg  the others make it 201 kg (1 kg more)

    Gap 2: these figures agree only within their margins.
      Grate to Press  799 kg  the others make it 790 kg (9 kg less)
      grits           470 kg  the others make it 479 kg (9 kg more)
      juice           300 kg  the others make it 309 kg (9 kg more)
      fibre            20 kg  the others make it 29 kg (9 kg more)

    Stream          Route                Weight  Water  Dry matter
    roots           into Peel       1000 ± 5 kg     ?%        ? kg
    Peel to Grate   Peel to Grate   794..804 kg     ?%        ? kg
    Grate to Press  Grate to Press   799 ± 5 kg     ?%        ? kg
    Press to Sift   Press to Sift   489..500 kg     ?%        ? kg
    grits           out of Sift      470 ± 5 kg     ?%        ? kg
    peels           out of Peel      200 ± 5 kg     ?%        ? kg
    juice           out of Press     300 ± 5 kg     ?%        ? kg
    fibre           out of Sift       20 ± 5 kg     ?%        ? kg

    Step   State  Dry in  Dry out  Water in  Water out
    Peel   open     ? kg     ? kg      ? kg       ? kg
    Grate  open     ? kg     ? kg      ? kg       ? kg
    Press  open     ? kg     ? kg      ? kg       ? kg
    Sift   open     ? kg     ? kg      ? kg       ? kg

    Yield of grits from roots: 46.5..47.8% by weight, unknown by dry matter.

    Measure next, in this order:
      1. Test the water in Peel to Grate.
         That settles the water in Grate to Press.
      2. Test the water in roots.
         That settles the water in peels.
      3. Test the water in Press to Sift.
         That settles the water in juice.
      4. Test the water in grits.
         That settles the water in fibre.

    = deduced   ~ deduced and rounded   ? unknown   a..b range
    """
  with_tool(() => {
    expect run_command("", input: drawing) == CommandResult { stdout: "{page}\n" }
  })
}

test "a margin and a measurement aren't taken for each other" with scenarios {
  drawing = each(
    "margins: 0.5%                    780 kg\n"
      + "roots 800 kg --> [Wash] ---------------------> [Grate] --> mash 500 kg\n",
    "margins: 0.5 kg\n         0.5%\nroots 1000 kg --> [Peel] --> flour\n",
    "margin: 0.5 kg\n"
      + "roots 65% water --> [Dry] --> chips 12% water\n"
      + "                      |\n"
      + "                      v\n"
      + "                    steam 100%\n",
    "roots 800 kg -/+ 5 kg --> [Grate] --> mash",
    "roots 800 ± 1% --> [Grate] --> mash",
  )
  with_tool(() => { expect refusal(drawing).contains("margin") })
}

test "peels on a long dash aren't left out of the balance" with scenarios {
  drawing = """
    roots 1000 kg 65%
      |
      v
    [Peel] — peels
      |
      v
    peeled
    """
  with_tool(() => {
    expect refusal(drawing).starts_with("line 4, column 8: this line isn't part of an arrow")
  })
}

test "a dash between words, and losses that say what they are, are still read" with scenarios {
  drawing = """
    roots — fresh
    1000 kg 65% --> [Peel] ---------> [Press] ---------> [Dry] ---------> flour (product)
                      |       63%        | 300 kg          |              12%
                      |                  |                 |
                      v                  v                 v
                    peels 200 kg       loss 95% water    lost 100%
    """
  page = """
    roots — fresh          \{=800 kg}            \{=500 kg}         \{~319.3 kg}
    1000 kg 65% --> [Peel] ---------> [Press] -------------> [Dry] ---------> flour (product)
                      |       63%        | 300 kg  \{=43.8%}    |              12%
               \{=73%} |                  |                     | \{~180.7 kg}
                      v                  v                     v
                    peels 200 kg       loss 95% water        lost 100%

    == Results ==

    Stream         Route             Weight   Water  Dry matter
    roots fresh    into Peel        1000 kg     65%     =350 kg
    Peel to Press  Peel to Press    =800 kg     63%     =296 kg
    Press to Dry   Press to Dry     =500 kg  =43.8%     =281 kg
    flour          out of Dry     ~319.3 kg     12%     =281 kg
    peels          out of Peel       200 kg    =73%      =54 kg
    loss           out of Press      300 kg     95%      =15 kg
    lost           out of Dry     ~180.7 kg    100%       =0 kg

    Step   State    Dry in  Dry out  Water in  Water out
    Peel   solved  =350 kg  =350 kg   =650 kg    =650 kg
    Press  solved  =296 kg  =296 kg   =504 kg    =504 kg
    Dry    solved  =281 kg  =281 kg   =219 kg    =219 kg

    Yield of flour from roots fresh: ~31.9% by weight, ~80.3% by dry matter.

    Every stream is settled, so there's nothing more to weigh.

    = deduced   ~ deduced and rounded   ? unknown
    """
  with_tool(() => {
    expect run_command("", input: drawing) == CommandResult { stdout: "{page}\n" }
  })
}
