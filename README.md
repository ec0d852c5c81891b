# flowsheet

flowsheet works out the weights that you didn't measure in a process such as making cassava flour.
You draw the steps in a text file, and write whatever weights and water percentages you have beside
the arrows. It balances dry matter and water at every step, writes what follows into the drawing,
gives the yield, and says what to weigh next. What your figures don't determine stays unknown, and
figures that disagree are shown to you and never adjusted.

## Running it
Build the program, and give it a drawing. With no file, it reads standard input.

```sh
stet release -o out/flowsheet
out/flowsheet examples/cassava.txt
```

That file holds this drawing:

```text
# Cassava flour, Tuesday's batch
                                                        rework 12% water
                                                      +------------------+
1000 kg                                               |                  |
65% water                     45% water               v                  |
roots --> [Peel] ---> [Press] ----------> [Dry] ---> [Mill] ---------> [Sift] --> flour
            |            |                  |                                     12% water
            | 200 kg     |                  |
            | 70% water  |                  v
            v            v                vapour
          peels        juice              100% water
                       95% water
```

The program prints it with the missing figures written in, and then the results:

```text
# Cassava flour, Tuesday's batch
                                                                    rework 12% water
                                                                  +--------------------------+
1000 kg                                                           |          {? kg}          |
65% water         {=800 kg}           45% water     {=312.5 kg}   v                          |        {=312.5 kg}
roots --> [Peel] -----------> [Press] ----------> [Dry] -------> [Mill] -----------------> [Sift] --> flour
            |       {~63.8%}     |     {=500 kg}    |   {=12%}       {=12%}  {? kg}                   12% water
            | 200 kg             |                  |
            | 70% water          | {=300 kg}        v {=187.5 kg}
            v                    v                vapour
          peels                juice              100% water
                               95% water

== Results ==

Stream         Route             Weight   Water  Dry matter
rework         Sift to Mill        ? kg     12%        ? kg
roots          into Peel        1000 kg     65%     =350 kg
Peel to Press  Peel to Press    =800 kg  ~63.8%     =290 kg
Press to Dry   Press to Dry     =500 kg     45%     =275 kg
Dry to Mill    Dry to Mill    =312.5 kg    =12%     =275 kg
Mill to Sift   Mill to Sift        ? kg    =12%        ? kg
flour          out of Sift    =312.5 kg     12%     =275 kg
peels          out of Peel       200 kg     70%      =60 kg
juice          out of Press     =300 kg     95%      =15 kg
vapour         out of Dry     =187.5 kg    100%       =0 kg

Step   State    Dry in  Dry out  Water in  Water out
Peel   solved  =350 kg  =350 kg   =650 kg    =650 kg
Press  solved  =290 kg  =290 kg   =510 kg    =510 kg
Dry    solved  =275 kg  =275 kg   =225 kg    =225 kg
Mill   open       ? kg     ? kg      ? kg       ? kg
Sift   open       ? kg     ? kg      ? kg       ? kg

Yield of flour from roots: ~31.3% by weight, ~78.6% by dry matter.

Measure next, in this order:
  1. Weigh rework.
     That settles the weight of Mill to Sift.

= deduced   ~ deduced and rounded   ? unknown
```

A note in braces is the program's. `{=…}` is deduced, `{~…}` is deduced and then rounded, and `{?…}`
is unknown. With `--exact`, the results under the drawing are given in full, as fractions if need be.

Your file is never changed. Save the output under another name, write a new measurement in place of
a `{? kg}`, without the braces, and run it again. The notes in braces, and everything from
`== Results ==` down, are worked out afresh. A figure that's left in braces, as in `{? 950 kg}`, is
refused.

The program exits with 0 if the figures agree, even if some streams are left unknown or there are
gaps (see "Margins"). It exits with 1 if they conflict, 2 if the drawing can't be read, and 3 if the
output couldn't be written.

## How to draw
- **A step** is a name in brackets, such as `[Peel]`. Whatever enters it has to leave by an arrow, so
  draw one for steam and for spills too.
- **An arrow** is made of `-` and `|`, with `+` at its corners and `>`, `<`, `^` or `v` for its head.
  Each end touches a step, or words that say what comes in or goes out. Arrows join and fork only at
  steps, and cross like this: `--|--`. Don't break an arrow for its label.
- **A label** goes at an arrow's loose end, right above or below it, or within two spaces of its
  side. It can go on in the lines right above or below it. Two spaces in a row end a label.
- **A weight** is in `kg`, `g` or `t`, as in `1,250.5 kg`. **Water** is a percentage of the whole wet
  weight: `65% water`, `65% moisture` or just `65%`, if that can't be a share of anything else. Mark
  steam and wash water as `100%`. Other words name the stream, with a space before any figure. On an
  arrow with a word such as `yield` or `loss`, a percentage has to say `water` or `moisture`, though
  a loss may be marked `100%`.
- **The product** is the outlet that's farthest from the feed. To choose another, or to add several
  up, write `product` beside them, apart from the name: `flour (product)`.
- A line that starts with `#` is a comment, and a label can't have one after it. Use spaces, not
  tabs.

A drawing that's unclear is refused, with a line, a column and the reason. That happens to a figure
that's beside no arrow, or as close to one as to another. It also happens to a line that leads
nowhere, or is drawn from a step with other signs, such as `—`, `🡪` or `\__`. NOTES.md has the finer
rules.

## When figures conflict
If measurements can't all be true, they're listed together, and nothing on the sheet is adjusted or
deduced. The results of `echo 'roots 800 kg --> [Grate] --> mash 780 kg' | out/flowsheet` begin:

```text
Conflict 1: these figures can't all be true.
  roots  800 kg  the others make it 780 kg (20 kg less)
  mash   780 kg  the others make it 800 kg (20 kg more)
```

Even the smallest difference is a conflict, unless you give your figures margins.

## What to measure next
"Measure next" lists the weighings and water tests that would settle what's still unknown. If the
yield by weight is unknown and the product's weight isn't settled, the list begins with the product.
That never makes it longer.

```text
  1. Weigh flour.
     That settles the yield by weight.
```

The second line is left out if that weighing won't give the yield, as when a feed has still to be
weighed too. The product is the stream that the yield line names. If several are added up, or there
are several yield lines or none, no stream is put first.

## Margins
To say how good a figure is, write its margin after it: `800 ± 5 kg`, `1 t +/- 5 kg` or
`65% ± 0.5% water`, where the margin is in percentage points. One line such as
`margins: 0.5 kg, 0.1%`, with either part or both, covers every figure that has no margin of its own.
Keep that line to itself, with a comma between its parts, and leave a blank line under it.
`± 0` means exact. `0 kg` and `100%` always are, and can't be given a margin.

The true value lies within the margin, ends included, and every step still balances exactly. So

```text
margins: 5 kg, 1%

roots 800 kg 60% ----------> [Grate] ----------> mash 796 ± 2 kg
```

is solved, and its results begin:

```text
Gap 1: these figures agree only within their margins.
  roots  800 kg  the others make it 796 kg (4 kg less)
  mash   796 kg  the others make it 800 kg (4 kg more)

Stream  Route             Weight    Water     Dry matter
roots   into Grate    800 ± 5 kg  60 ± 1%  310..327.2 kg
mash    out of Grate  796 ± 2 kg  59..61%  310..327.2 kg
```

- **A gap** is a conflict that the sheet would have with no margins. So figures that disagree as
  written always get a gap, though not one for every loss (see "Limits"). If even the margins allow
  no flow, that's still a conflict.
- **Steps that are joined by unweighed arrows are a group.** If every arrow into and out of a group
  is weighed, and the totals differ, it gets a gap among those weights, even if one of them is in
  another gap. So 100 kg, then 99 kg and then 90 kg shows both losses. Conflicts are listed
  likewise.
- **A range** is the tightest that all the figures together allow, with its low end rounded down and
  its high end up. What you measured is shown as you wrote it, and never narrowed.
- **A figure gets a range only if it's settled.** That means that it would have one value once the
  true values of the measured ones were known, counting on no coincidence that the figures don't
  force. Whatever isn't settled, or has no upper limit, stays unknown.
- Once everything is settled, the advice names the unweighed stream with the widest range, apart
  from pure water that leaves.

## Limits
The most harmful come first.

### A drawing can be misread
These give a wrong answer with no warning, so compare the table of streams and the yield line with
what you meant.
- **A process that's continued lower on the page, or a second one on it, counts as another feed.** If
  one row ends in `peeled 800 kg` and the next begins with it, 300 kg of flour from 1000 kg of roots
  has a yield of 16.7%, and not 30%. Join the rows with an arrow, and give each process its own file.
- **A side stream is left out if nothing like a line touches its step.** That's so for
  `[Peel] peels`, `[Peel]: peels`, a dash that's three spaces or a blank row away, and `* peels`
  under the step. `|- peels` on an upright arrow is that arrow's label.
- **Waste can be taken for the product.** The word `product` on a line of its own is always the mark,
  so `waste` with `product` on the next line marks the waste. `lost 100 kg of product` marks its
  arrow too.
- **Weights are never added, multiplied or taken away.** `500 kg and 500 kg` on one arrow is 500 kg.
  `two bags of 50 kg` is 50 kg, and `less 200 kg` and `- 200 kg` are 200 kg.
- **Dry matter, a count, a limit or an estimate is only known by some English words,** such as `dry`,
  `each`, `max` and `about`. So `ca. 800 kg` and `target 12%` are taken for exact measurements.
- **A bare percentage is water.** `roots starch 25%` and `roots, starch content of 25%` are both 25%
  water. So is a loss or a yield in other words than `yield`, `recovery`, `share`, `loss`, `losses`,
  `lost` and `removed`, such as `shrinkage of 20%`.
- **A percentage that says water is the water in its stream,** even in `chips, lost 50% water` or
  `loss of water 50%`.
- **Water can't be given in kilograms.** `roots 650 kg water` is a stream that weighs 650 kg in all.
- **Some text isn't read.** That's so for a figure in a step's name (`[mash 80 kg]`), a line that
  starts with `#` (`#1 grade 90 kg`), anything under `== Results ==`, a title (even `All figures on
  a dry basis`), and `solids` or `product` two spaces after a label.
- **An edited note is rubbed out** if it still looks like a note, as `{=950 kg}` and `{940..960 kg}`
  do.
- **A figure can count for the wrong arrow,** as a long one that's typed over a note may. If it comes
  within a space of another label, it's part of that label. And text that's within a space to the
  right of an upright line counts for that line, even if it's partly under a level one, or was meant
  as the second line of another label.
- **A margin and a measurement can still be confused.** A figure that's one space or a comma after
  the margins, or alone after `margins:`, is a margin. A figure that's two spaces after a mistyped
  `margin:`, or that follows another word such as `tolerance:`, is a measurement if it touches an
  arrow or a label. `800 kg +/– 5 kg`, with a long dash, is two weights.
- **A margins line is ignored** if it has a form feed or the like before its colon.

### A loss can go unlisted
A sheet whose figures disagree always gets a gap or a conflict, but it may not get one for each loss.
- **A loss that leaves by an unweighed arrow is counted as part of that stream.** If a step or a
  group has an unweighed feed or outlet, its totals can't be compared.
- **A gain can make up for a loss** in the same step or group.
- **A single step's gap may be about something else,** such as its water figures, or two weights on
  one arrow. If that gap has some of the same weights, the size of the step's loss isn't shown.
- **A loss that only water figures show can be missed,** if it's spread over several steps and shares
  a figure with another gap. If the water is 60%, then 59% and then 50%, with two steps between the
  tests, only the first drop is listed.
- **A gap may show only part of a loss.** It names only as many weights as it takes to disagree. If
  100 kg goes in, and 101 kg and 50 kg come out, it may name just the first two.
- **A sheet that has a conflict lists no gaps.**

### The advice can fall short
- **With margins, a weight that's said to be settled can stay unknown,** for want of an upper limit.
  That can happen if two feeds are blended, their water figures overlap, and you weigh only one.
- **A yield that's settled can stay unknown for the same reason.** That happens if the product turns
  out so light that, within the margins, it could all be wash water.
- **Pure water that leaves is only known by its `100%`.** If that's deduced, you may be sent to
  weigh it, or given its yield.

### A long process can be slow
A line of 100 steps is solved in a fraction of a second. A conflict that runs the whole length of it
takes about 3 seconds to explain, and 50 separate ones about 25. With margins, 20 steps take a
second or so. A conflict through all of them takes about as long, or 5 seconds if each step has a
second feed. Longer lines with margins can be far slower. Forty steps took up to 8 seconds, or 30
with loops and a conflict, and sixty steps took up to 40.

## What's proved, checked and tested
A *possible flow* is one way that the batch could have gone. Each arrow carries some dry matter and
water, never a negative amount. Every step balances exactly, every measurement is true to within its
margin, and no water sample is of an empty stream. `fits` in src/audit.stet defines that.

The proofs start from the steps, arrows and figures that were read, and end before anything is
rounded or printed. A stream or a figure that's missed or misread gives a wrong answer that they
can't catch, so compare the table of streams with your drawing. Nor do they say that a run finishes,
or that it never crashes.

**These rules are proved.**
- Nothing is guessed. A weight, water figure, amount of dry matter, step total or yield that's
  given one value has it in every possible flow.
- If one of those is given a range, it's inside that range in every possible flow.
- If what goes into a step and what comes out each have one value, they're exactly equal.
- Where a conflict says that "the others make it" some value, its other figures allow no different
  one.

These say nothing about the water figure of a stream that turns out to be empty, or about a yield if
nothing turns out to be fed in.

**These rules are checked on every run.** The program checks its own working, and if a check failed
it would crash and print no figures. It's proved that any answer which it does give keeps the rules
above, and these:
- A sheet is solved if it has a possible flow, and gets a conflict if it has none. The figures that
  are given one value all fit one such flow.
- A solved sheet gets a gap if, and only if, its figures can't all be true as they're written.
- Each conflict lists measurements of yours that can't all be true, and that would agree without any
  one of them. The measurements that are in no conflict agree with each other.
- If the figures on the arrows into and out of a step can't all be true, a conflict is listed among
  them. On a solved sheet, a gap is if they can't all be true as they're written.
- The same goes for the weights around each group whose totals were found to differ. Finding those
  groups, and picking out a step's figures, are only tested.
- A stream is called empty only if it has to be.

That doesn't promise a conflict or a gap for every loss (see "Limits").

A drawing that's stretched to make room for notes is checked too, by reading it again. It's kept
only if it has the same steps, arrows and measurements.

**These rules are only tested.**
- Every figure which the measurements determine is filled in, and the advice settles what it says.
  Both are compared with a slow, independent model on random small processes. On larger ones, each
  unknown figure has to differ between two audited flows, and the advice is followed.
- A range is no wider than it has to be, just the settled figures get one, and a step's two ranges
  are the same. These are compared with the model too, and one range through twenty steps with a
  formula. What's settled is judged at true values that are drawn at random, with a fixed seed, so
  there's a chance of under one in a trillion that a coincidence misleads it.
- Every step or group whose weights don't add up gets a gap or a conflict, and none is listed twice.
  A test tries every set of steps in random plants of six.
- The "at most" and "at least" in a conflict are right, and the right streams count as feed and
  product. Both are compared with models on random small processes.
- The advice is in the right order, and says that it settles the yield only when it should. Putting
  the product first never makes the list longer. These are compared with the model.
- The figures go into the tables and beside the right arrows, which is compared with the model. They
  are rounded correctly, and outward for a range. The gaps are printed row for row as the conflicts
  would be.
- The drawing comes back with all its words, and reads back as itself.
- Margins of nothing make no difference to the answer.
- The drawing, its labels and its margins are read as this page says. That's tried on examples and
  on random input.

## Working on the code
`stet test --scripts` runs the tests, and `stet prove` proves the claims. src/page.stet leads from
the text that's read to the text that's printed, so start there.

| To | Start at | Which uses |
|-|-|-|
| find the steps and arrows | diagram.stet | grid, strokes, line_signs |
| tie each label to an arrow | drawing.stet | labels, margins_line, stray_margins |
| read a label | wording.stet | words, figures, margins, misreadings, percentages |
| solve the sheet | balance.stet | linear, cone, corner, ranges, settled, audit |
| find conflicts and gaps | conflicts.stet | groups |
| write the results | report.stet | yields, plan |
| write notes into the drawing | stretch.stet | notes |

A module's tests are in the .tests file of the same name. The slow model is in src/model.tests, and
the tests in src/end_to_end/ run the whole command.
