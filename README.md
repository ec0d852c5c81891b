# flowsheet

Reads a process that's drawn in text, with whatever weights and water percentages you have beside
its arrows. It balances dry matter and water at every step, writes what follows into the drawing,
gives the yield, and says what to weigh next.

    stet release -o out/flowsheet
    out/flowsheet examples/cassava.txt

That turns this drawing:

```text
# Cassava flour, Tuesday's batch
                                                        rework 12% water
                                                      +------------------+
1000 kg                                               |                  |
65% water                     45% water               v                  |
roots --> [Peel] ---> [Press] ----------> [Dry] ---> [Mill] ---------> [Sift] --> flour
            |            |                  |                                     12% water
            | 200 kg     |                  |
            | 70% water  |                  v
            v            v                vapour
          peels        juice              100% water
                       95% water
```

into this one, followed by tables of the streams and the steps, the yield and the advice:

```text
# Cassava flour, Tuesday's batch
                                                                    rework 12% water
                                                                  +--------------------------+
1000 kg                                                           |          {? kg}          |
65% water         {=800 kg}           45% water     {=312.5 kg}   v                          |        {=312.5 kg}
roots --> [Peel] -----------> [Press] ----------> [Dry] -------> [Mill] -----------------> [Sift] --> flour
            |       {~63.8%}     |     {=500 kg}    |   {=12%}       {=12%}  {? kg}                   12% water
            | 200 kg             |                  |
            | 70% water          | {=300 kg}        v {=187.5 kg}
            v                    v                vapour
          peels                juice              100% water
                               95% water
```
```text
Yield of flour from roots: ~31.3% by weight, ~78.6% by dry matter.

Measure next, in this order:
  1. Weigh rework.
     That settles the weight of Mill to Sift.
```

`{=…}` is deduced, `{~…}` is deduced and then rounded, and `{?…}` is unknown. With `--exact`, the
results under the drawing are given in full, as fractions if need be. With no file, it reads
standard input.

Your file is never changed. Save the output under another name, write a new measurement in place of
a `{? kg}`, without the braces, and run it again. The notes in braces, and everything from
`== Results ==` down, are worked out afresh. A figure that's left in braces, as in `{? 950 kg}`, is
refused.

If measurements can't all be true, they're listed together, and nothing is adjusted or deduced. So
`echo 'roots 800 kg --> [Grate] --> mash 780 kg' | out/flowsheet` reports:

```text
Conflict 1: these figures can't all be true.
  roots  800 kg  the others make it 780 kg (20 kg less)
  mash   780 kg  the others make it 800 kg (20 kg more)
```

It exits with 0 if the figures agree, even with gaps or with streams left unknown, 1 if they
conflict, 2 if the drawing can't be read, and 3 if the output couldn't be written.

## The product first
If the yield by weight is unknown and the product's weight isn't settled, the advice begins with the
product, with or without margins. The list is no longer for it.

```text
  1. Weigh flour.
     That settles the yield by weight.
```

The second line is left out if that weighing won't give the yield, as when a feed has still to be
weighed too. The product is the stream that the yield line names. If several are added up, or there
are several yield lines or none, no stream is put first.

## Margins
To say how good a figure is, write its margin after it: `800 ± 5 kg`, `1 t +/- 5 kg` or
`65% ± 0.5% water`, where the margin is in percentage points. One line such as
`margins: 0.5 kg, 0.1%`, with either part or both, covers every figure that has no margin of its own.
Keep that line to itself, with a comma between its parts, and leave a blank line under it.
`± 0` means exact. `0 kg` and `100%` always are, and can't be given a margin.

The true value lies within the margin, ends included, and every step still balances exactly. So

```text
margins: 5 kg, 1%

roots 800 kg 60% ----------> [Grate] ----------> mash 796 ± 2 kg
```

is solved, and its results begin:

```text
Gap 1: these figures agree only within their margins.
  roots  800 kg  the others make it 796 kg (4 kg less)
  mash   796 kg  the others make it 800 kg (4 kg more)

Stream  Route             Weight    Water     Dry matter
roots   into Grate    800 ± 5 kg  60 ± 1%  310..327.2 kg
mash    out of Grate  796 ± 2 kg  59..61%  310..327.2 kg
```

- **A gap** is a conflict that the sheet would have with no margins. So figures that disagree as
  written always get a gap, though not one for every loss (see "Limits"). If even the margins allow
  no flow, that's still a conflict.
- **Steps that are joined by unweighed arrows are a group.** If every arrow into and out of a group
  is weighed, and the totals differ, it gets a gap among those weights, even if one of them is in
  another gap. So 100 kg, then 99 kg and then 90 kg shows both losses. Conflicts are listed
  likewise.
- **A range** is the tightest that all the figures together allow, with its low end rounded down and
  its high end up. What you measured is shown as you wrote it, and never narrowed.
- **A figure gets a range only if it's settled.** That means that it would have one value once the
  true values of the measured ones were known, counting on no coincidence that the figures don't
  force. Whatever isn't settled, or has no upper limit, stays unknown.
- Once everything is settled, the advice names the unweighed stream with the widest range, apart
  from pure water that leaves.

## How to draw
- **A step** is a name in brackets, such as `[Peel]`. Whatever enters it has to leave by an arrow, so
  draw one for steam and for spills too.
- **An arrow** is made of `-` and `|`, with `+` at its corners and `>`, `<`, `^` or `v` for its head.
  Each end touches a step, or words that say what comes in or goes out. Arrows join and fork only at
  steps, and cross like this: `--|--`. Don't break an arrow for its label.
- **A label** goes at an arrow's loose end, right above or below it, or within two spaces of its
  side. It can go on in the lines right above or below it. Two spaces in a row end a label.
- **A weight** is in `kg`, `g` or `t`, as in `1,250.5 kg`. **Water** is a percentage of the whole wet
  weight: `65% water`, `65% moisture` or just `65%`, if that can't be a share of anything else. Mark
  steam and wash water as `100%`. Other words name the stream, with a space before any figure. On an
  arrow with a word such as `yield` or `loss`, a percentage has to say `water` or `moisture`, though
  a loss may be marked `100%`.
- **The product** is the outlet that's farthest from the feed. To choose another, or to add several
  up, write `product` beside them, apart from the name: `flour (product)`.
- A line that starts with `#` is a comment, and a label can't have one after it. Use spaces, not
  tabs.

A figure that's beside no arrow, or as close to one as to another, is refused with its line and
column. So is one that's even partly right above or below a level arrow, and ends within a space of
another arrow's upright line on its right, as a long figure that's typed over a note may. A line is
refused if it leads nowhere, or is drawn from a step with other signs, such as `—`, `🡪` or `\__`.

## Limits
Nothing warns you of these:
- **An edited note is rubbed out** if it still looks like a note, as `{=950 kg}` and `{940..960 kg}`
  do.
- **A long figure that's typed over a note can still reach another arrow.** If it comes within a
  space of another label, it's part of that label. And a label that's within a space to the right of
  an upright line counts for that line, even if it's partly under a level one.
- **A bare percentage is water.** `roots starch 25%` is a stream called "roots starch", at 25% water.
  So is a loss or a yield in other words than `yield`, `recovery`, `share`, `loss`, `losses`, `lost`
  and `removed`, such as `shrinkage of 20%`.
- **A percentage that says water is the water in its stream,** even in `chips, lost 50% water` or
  `loss of water 50%`.
- **A margin and a measurement can still be confused.** A figure that's one space or a comma after
  the margins, or alone after `margins:`, is a margin. A figure that's two spaces after a mistyped
  `margin:`, or that follows another word such as `tolerance:`, is a measurement if it touches an
  arrow or a label. `800 kg +/– 5 kg`, with a long dash, is two weights.
- **A side stream is left out if nothing like a line touches its step.** That's so for
  `[Peel] peels`, `[Peel]: peels`, a dash that's three spaces or a blank row away, and `* peels`
  under the step. `|- peels` on an upright arrow is that arrow's label.
- **`lost 100 kg of product` marks that arrow as a product.**
- **Pure water that leaves is only known by its `100%`.** If that's deduced, you may be sent to
  weigh it, or given its yield.
- **Water can't be given in kilograms.** `roots 650 kg water` is a stream that weighs 650 kg in all.
- **Some text isn't read:** a figure in a step's name (`[mash 80 kg]`), a line that starts with `#`
  (`#1 grade 90 kg`), anything under `== Results ==`, a title (even `All figures on a dry basis`),
  and `solids` or `product` two spaces after a label.
- **A yield that's settled can still have no upper limit,** and so stay unknown. That happens if the
  product turns out so light that, within the margins, it could all be wash water.

A sheet whose figures disagree always gets a gap or a conflict, but these losses can go unlisted:
- **One that leaves by an unweighed arrow.** It's counted as part of that stream. If a step or a
  group has an unweighed feed or outlet, its totals can't be compared.
- **One that only water figures show,** if it's spread over several steps and shares a figure with
  another gap. If the water is 60%, then 59% and then 50%, with two steps between the tests, only
  the first drop is listed.
- **One at a single step that has another gap** with some of the same weights, such as a gap in its
  water figures, or between two weights on one arrow.
- **One that a gain makes up for** in the same step or group.
- **Part of one.** A gap names only as many weights as it takes to disagree. If 100 kg goes in, and
  101 kg and 50 kg come out, it may name just the first two.

A sheet that has a conflict lists no gaps.

## What's proved, checked and tested
A *possible flow* is one way that the batch could have gone. Each arrow carries some dry matter and
water, never a negative amount. Every step balances exactly, every measurement is true to within its
margin, and no water sample is of an empty stream. `fits` in src/audit.stet defines that.

The proofs start from the steps, arrows and figures that were read, and end before anything is
rounded or printed. A stream or a figure that's missed or misread gives a wrong answer that they
can't catch, so compare the table of streams with your drawing. Nor do they say that a run finishes,
or that it never crashes.

**Proved:**
- Nothing is guessed. A weight, water figure, amount of dry matter, step total or yield that's
  given one value has it in every possible flow.
- If one of those is given a range, it's inside that range in every possible flow.
- If what goes into a step and what comes out each have one value, they're exactly equal.
- Where a conflict says that "the others make it" some value, its other figures allow no different
  one.

These say nothing about the water figure of a stream that turns out to be empty, or about a yield if
nothing turns out to be fed in.

**Checked on every run.** The program checks its own working, and if a check failed it would crash
and print no figures. It's proved that any answer which it does give keeps the rules above, and
these:
- A sheet is solved if it has a possible flow, and gets a conflict if it has none. The figures that
  are given one value all fit one such flow.
- A solved sheet gets a gap if, and only if, its figures can't all be true as they're written.
- Each conflict lists measurements of yours that can't all be true, and that would agree without any
  one of them. The measurements that are in no conflict agree with each other.
- If the figures on the arrows into and out of a step can't all be true, a conflict is listed among
  them. On a solved sheet, a gap is if they can't all be true as they're written.
- The same goes for the weights around each group whose totals were found to differ. Finding those
  groups, and picking out a step's figures, are only tested.
- A stream is called empty only if it has to be.

That doesn't promise a conflict or a gap for every loss (see "Limits").

A drawing that's stretched to make room for notes is checked too, by reading it again. It's kept
only if it has the same steps, arrows and measurements.

**Only tested:**
- That every figure which the measurements determine is filled in, and that the advice settles what
  it says. These are compared with a slow, independent model on random small processes. On larger
  ones, each unknown figure has to differ between two audited flows, and the advice is followed.
- That a range is no wider than it has to be, which figures are settled, and that a step's two
  ranges are the same. These are compared with the model too, and one range through twenty steps
  with a formula. What's settled is judged at true values that are drawn at random, with a fixed
  seed, so there's a chance of under one in a trillion that a coincidence misleads it.
- That every step or group whose weights don't add up gets a gap or a conflict, and that none is
  listed twice, by trying every set of steps in random plants of six.
- That margins make no difference to a sheet that has none, by the tests from before there were any.
- The "at most" and "at least" in a conflict, and which streams count as feed and product, against
  models on random small processes.
- The order of the advice, when the product comes first and when it's said to settle the yield,
  against the model. That the list is as long as it would be in the usual order, and is the same
  list if the yield by weight is given.
- Getting the figures into the tables and beside the right arrows, against the model, and rounding
  them, outward for a range. That the gaps are printed, row for row as the conflicts would be.
- That the drawing comes back with all its words, and reads back as itself.
- Reading the drawing, its labels and its margins, on examples and random input. Dry matter, limits,
  counts and most percentages of other things are recognized by English words such as `dry`, `max`,
  `each` and `loss`, so check the table of streams if you word them another way.

A line of 100 steps is solved in a fraction of a second. A conflict that runs the whole length of it
takes about 3 seconds to explain, and 50 separate ones about 25. With margins, 20 steps take a
second or so. A conflict through all of them takes about as long, or 5 seconds if each step has a
second feed. Longer lines with margins can be far slower: 40 steps took up to 8 seconds, and 60 up
to 40.
