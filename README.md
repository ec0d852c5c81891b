# flowsheet

Reads a process that's drawn in text, with whatever weights and water percentages you have beside
its arrows. It balances dry matter and water at every step, writes what follows into the drawing,
gives the yield, and says what to weigh next.

    stet release -o out/flowsheet
    out/flowsheet examples/cassava.txt

That turns this drawing:

```text
# Cassava flour, Tuesday's batch
                                                        rework 12% water
                                                      +------------------+
1000 kg                                               |                  |
65% water                     45% water               v                  |
roots --> [Peel] ---> [Press] ----------> [Dry] ---> [Mill] ---------> [Sift] --> flour
            |            |                  |                                     12% water
            | 200 kg     |                  |
            | 70% water  |                  v
            v            v                vapour
          peels        juice              100% water
                       95% water
```

into this one, followed by tables of the streams and the steps, the yield and the advice:

```text
# Cassava flour, Tuesday's batch
                                                                    rework 12% water
                                                                  +--------------------------+
1000 kg                                                           |          {? kg}          |
65% water         {=800 kg}           45% water     {=312.5 kg}   v                          |        {=312.5 kg}
roots --> [Peel] -----------> [Press] ----------> [Dry] -------> [Mill] -----------------> [Sift] --> flour
            |       {~63.8%}     |     {=500 kg}    |   {=12%}       {=12%}  {? kg}                   12% water
            | 200 kg             |                  |
            | 70% water          | {=300 kg}        v {=187.5 kg}
            v                    v                vapour
          peels                juice              100% water
                               95% water
```
```text
Yield of flour from roots: ~31.3% by weight, ~78.6% by dry matter.

Measure next, in this order:
  1. Weigh rework.
     That settles the weight of Mill to Sift.
```

`{=…}` is deduced, `{~…}` is deduced and then rounded, and `{?…}` is unknown. With `--exact`, the
results under the drawing are given in full, as fractions if need be. With no file, it reads
standard input.

Your file is never changed. Save the output under another name, write a new measurement in place of
a `{? kg}`, without the braces, and run it again. Everything in braces, and everything from
`== Results ==` down, is worked out afresh.

If measurements can't all be true, they're listed together, and nothing is adjusted or deduced. So
`echo 'roots 800 kg --> [Grate] --> mash 780 kg' | out/flowsheet` reports:

```text
Conflict 1: these figures can't all be true.
  roots  800 kg  the others make it 780 kg (20 kg less)
  mash   780 kg  the others make it 800 kg (20 kg more)
```

It exits with 0 if the figures agree, even with streams left unknown, 1 if they conflict, 2 if the
drawing can't be read, and 3 if the output couldn't be written.

## How to draw
- **A step** is a name in brackets, such as `[Peel]`. Whatever enters it has to leave by an arrow, so
  draw one for steam and for spills too.
- **An arrow** is made of `-` and `|`, with `+` at its corners and `>`, `<`, `^` or `v` for its head.
  Each end touches a step, or words that say what comes in or goes out. Arrows join and fork only at
  steps, and cross like this: `--|--`.
- **A label** goes at an arrow's loose end, right above or below it, or within two spaces of its
  side. It can go on in the lines right above or below it. Two spaces in a row end a label.
- **A weight** is in `kg`, `g` or `t`, as in `1,250.5 kg`. **Water** is a percentage of the whole wet
  weight: `65% water`, `65% moisture` or just `65%`. Mark steam and wash water as `100%`. Other words
  name the stream.
- **The product** is the outlet that's farthest from the feed. To choose another, or to add several
  up, write `product` beside them.
- A line that starts with `#` is a comment. Use spaces, not tabs.

A figure that's beside no arrow, or as close to one as to another, is refused with its line and
column. So is a line that leads nowhere.

## What's proved, checked and tested
**Checked on every run:** before anything is deduced, the solver's answer goes through a separate
check that each step's dry matter and water balance exactly, that every measurement that was read
is kept as written, and that no amount is negative. It's proved that this check passes just those
answers, and that there's no solution without it. Turning that answer into the printed figures is
only tested. A stretched drawing is read again, and is kept only if it has the same steps, arrows
and measurements.

**Only tested:**
- That a figure is filled in just when the measurements determine it, that each conflict is real and
  has no figure to spare, and that the advice settles what it says. These are compared with a slow,
  independent model on random small processes.
- Reading the drawing, attaching labels, placing the deduced figures, rounding and the yield, on
  examples, and all but the yield on random input too.

A line of 100 steps is solved in a fraction of a second. A conflict that runs the whole length of it
takes about 15 seconds to explain, and one through 20 steps a tenth of a second.
