# flowsheet

Reads a process that's drawn in text, with whatever weights and water percentages you have beside
its arrows. It balances dry matter and water at every step, writes what follows into the drawing,
gives the yield, and says what to weigh next.

    stet release -o out/flowsheet
    out/flowsheet examples/cassava.txt

That turns this drawing:

```text
# Cassava flour, Tuesday's batch
                                                        rework 12% water
                                                      +------------------+
1000 kg                                               |                  |
65% water                     45% water               v                  |
roots --> [Peel] ---> [Press] ----------> [Dry] ---> [Mill] ---------> [Sift] --> flour
            |            |                  |                                     12% water
            | 200 kg     |                  |
            | 70% water  |                  v
            v            v                vapour
          peels        juice              100% water
                       95% water
```

into this one, followed by tables of the streams and the steps, the yield and the advice:

```text
# Cassava flour, Tuesday's batch
                                                                    rework 12% water
                                                                  +--------------------------+
1000 kg                                                           |          {? kg}          |
65% water         {=800 kg}           45% water     {=312.5 kg}   v                          |        {=312.5 kg}
roots --> [Peel] -----------> [Press] ----------> [Dry] -------> [Mill] -----------------> [Sift] --> flour
            |       {~63.8%}     |     {=500 kg}    |   {=12%}       {=12%}  {? kg}                   12% water
            | 200 kg             |                  |
            | 70% water          | {=300 kg}        v {=187.5 kg}
            v                    v                vapour
          peels                juice              100% water
                               95% water
```
```text
Yield of flour from roots: ~31.3% by weight, ~78.6% by dry matter.

Measure next, in this order:
  1. Weigh rework.
     That settles the weight of Mill to Sift.
```

`{=…}` is deduced, `{~…}` is deduced and then rounded, and `{?…}` is unknown. With `--exact`, the
results under the drawing are given in full, as fractions if need be. With no file, it reads
standard input.

Your file is never changed. Save the output under another name, write a new measurement in place of
a `{? kg}`, without the braces, and run it again. The notes in braces, and everything from
`== Results ==` down, are worked out afresh. A figure that's left in braces, as in `{? 950 kg}`, is
refused, but one that looks just like a note, as `{=950 kg}` does, is rubbed out.

If measurements can't all be true, they're listed together, and nothing is adjusted or deduced. So
`echo 'roots 800 kg --> [Grate] --> mash 780 kg' | out/flowsheet` reports:

```text
Conflict 1: these figures can't all be true.
  roots  800 kg  the others make it 780 kg (20 kg less)
  mash   780 kg  the others make it 800 kg (20 kg more)
```

It exits with 0 if the figures agree, even with streams left unknown, 1 if they conflict, 2 if the
drawing can't be read, and 3 if the output couldn't be written.

## How to draw
- **A step** is a name in brackets, such as `[Peel]`. Whatever enters it has to leave by an arrow, so
  draw one for steam and for spills too.
- **An arrow** is made of `-` and `|`, with `+` at its corners and `>`, `<`, `^` or `v` for its head.
  Each end touches a step, or words that say what comes in or goes out. Arrows join and fork only at
  steps, and cross like this: `--|--`. Don't break an arrow for its label.
- **A label** goes at an arrow's loose end, right above or below it, or within two spaces of its
  side. It can go on in the lines right above or below it. Two spaces in a row end a label.
- **A weight** is in `kg`, `g` or `t`, as in `1,250.5 kg`. **Water** is a percentage of the whole wet
  weight: `65% water`, `65% moisture` or just `65%`, if that can't be a share of anything else. Mark
  steam and wash water as `100%`. Other words name the stream, with a space before any figure.
- **The product** is the outlet that's farthest from the feed. To choose another, or to add several
  up, write `product` beside them, apart from the name: `flour (product)`.
- A line that starts with `#` is a comment, and a label can't have one after it. Use spaces, not
  tabs.

A figure that's beside no arrow, or as close to one as to another, is refused with its line and
column. So is a line that leads nowhere.

## What's proved, checked and tested
A *possible flow* gives each arrow some dry matter and water, none of it negative, so that every
step balances exactly, every measurement is kept as written, and no water sample is of an empty
stream. `fits` in src/audit.stet defines that. The proofs start from the steps, arrows and
measurements that were read, and end at exact fractions. They don't say that a run finishes, or
that it never panics.

**Proved:**
- Nothing is guessed. A weight, water figure, amount of dry matter, step total or yield that's
  called known has that value in every possible flow. (A percentage says nothing about a flow in
  which it would be a share of nothing.)
- If what goes into a step and what comes out are both known, they're exactly equal.
- Where a conflict says that "the others make it" some figure, every flow that they allow has it.

**Checked on every run.** It's proved that these checks are enough, and that no answer skips them.
If one failed, the program would panic and print no figures.
- Whenever measurements are found to agree, a separate audit confirms a possible flow. So the known
  figures all belong to one flow that balances, and no conflict is missed. The measurements that are
  in no listed conflict agree with each other, and so do a conflict's without any one of them.
- Each amount that the solver leaves at zero has to be zero by its equations, which are proved to
  lose no possible flow. So a conflict is reported only if there's no possible flow, each listed
  group is of your own measurements and can't all be true, and a stream is called empty only if it
  has to be.
- Dividing out a common factor leaves no remainder. All of the above relies on that.

A stretched drawing is also checked, by reading it again. It's kept only if it has the same steps,
arrows and measurements.

**Only tested:**
- That every figure which the measurements determine is filled in, and that the advice settles what
  it says. These are compared with a slow, independent model on random small processes. On larger
  ones, each unknown figure has to differ between two audited flows, and the advice is followed.
- The "at most" and "at least" in a conflict, and which streams count as feed and product, against
  models on random small processes. The order of the advice is tested mostly on examples.
- Getting the figures into the tables and beside the right arrows, against the model, and rounding
  them. That the drawing comes back with all its words, and reads back as itself.
- Reading the drawing and its labels, on examples and random input. Dry matter, limits, counts and
  most percentages of other things are recognized by English words such as `dry`, `max`, `each` and
  `loss`, so check the table of streams if you word them another way.

A line of 100 steps is solved in a fraction of a second. A conflict that runs the whole length of it
takes about 15 seconds to explain, and one through 20 steps a tenth of a second.
