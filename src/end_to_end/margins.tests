// What's printed for a sheet that has margins.
import server/scenarios { run_command }
import ../main { with_tool }
import ./output { checked_page, results }

test "margins give ranges, which are rubbed out again, and are in full with --exact"
    with scenarios {
  drawing = """
    roots
    1 t +/- 5 kg
    65% ± 0.5% water ----------> [Dry] ----------> chips 12 ± 1%
                                   |
                                   |
                                   v
                                 steam 100%
    """
  with_tool(() => {
    page = checked_page(drawing, "dryer_with_margins.txt")
    expect page.contains("\{385.7..410.1 kg}")
    exact = checked_page(page, "dryer_with_margins_exact.txt", args: "--exact")
    expect exact.contains("68655/178..23785/58 kg")
  })
}

test "margins that only just meet leave single values" with scenarios {
  drawing = """
    margins: 5 kg, 2%

    roots 800 kg 60 ± 0% ----------> [Grate] ----------> mash 790 kg
    """
  with_tool(() => {
    page = checked_page(drawing, "margins_just_meet.txt")
    expect page.contains("mash    out of Grate  790 ± 5 kg   =60%     =318 kg")
  })
}

test "margins don't settle what goes round a loop" with scenarios {
  drawing = """
    margins: 1 kg, 0.5%

                                     rework
                         +-----------------------------+
                         |                             |
    chips                |                             |
    300 kg               v            meal             |
    12% ------------> [Mill] ---------------------> [Sift] ------------> flour
    """
  with_tool(() => {
    page = checked_page(drawing, "loop_with_margins.txt")
    expect page.contains("flour   out of Sift   299..301 kg")
    expect page.contains("rework  Sift to Mill         ? kg")
  })
}

test "an honest day's record has gaps, ranges and a yield" with scenarios {
  drawing = """
    margins: 0.5 kg, 0.1%

    roots
    1204 kg                 peeled 951 kg           cake 655 kg
    64.2% ------> [Peel] -----------------> [Press] ---------------> [Dry] ------> flour 402 kg
                    |                          |        45.5%          |           11.3%
                    |                          |                       |
                    |                          |                       |
                    v                          v                       v
                  peels 254 kg               juice                   steam 100%
                  79.4%
    """
  with_tool(() => {
    page = checked_page(drawing, "honest_day.txt")
    expect page.count("these figures agree only within their margins") == 2
    expect page.contains("Yield of flour from roots: 33.3..33.5% by weight")
  })
}

test "two weights on an arrow both hold, and the table shows the first" with scenarios {
  with_tool(() => {
    text = results(run_command("", input: "roots 800 ± 5 kg, 806 ± 3 kg --> [Grate] --> mash"))
    expect text.starts_with("Gap 1: ") and text.contains("roots   into Grate     800 ± 5 kg")
    expect text.contains("mash    out of Grate  803..805 kg")
  })
}

test "a small gap doesn't hide a larger loss" with scenarios {
  drawing = """
    margins: 5 kg

    roots 1000 kg --> [Peel] -----> [Grate] -----------> [Press] -----> [Sift] --> grits 470 kg (product)
                        |                     799 kg        |             |
                        v                                   v             v
                      peels 200 kg                        juice 300 kg  fibre 20 kg
    """
  with_tool(() => {
    page = checked_page(drawing, "two_gaps.txt")
    expect page.contains("(1 kg less)") and page.contains("(9 kg less)")
  })
}

test "a loss that's more than the margins is a conflict" with scenarios {
  drawing = """
    roots 800 ± 5 kg ----------------> [Grate] ----------------> mash 780 ± 2 kg
    """
  with_tool(() => {
    page = checked_page(drawing, "loss_beyond_margins.txt", exit_code: 1)
    expect page.contains("roots  800 ± 5 kg  the others allow at most 782 kg (18 kg less)")
  })
}
