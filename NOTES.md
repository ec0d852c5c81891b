# Notes

## Rules that must always hold
1. In every solved step, the dry matter and the water that go in are exactly what comes out.
2. Nothing is guessed. A figure gets a single value if, and only if, my measurements leave it one.
   If it gets a range, that holds every value that my figures and margins allow, and only rounding
   makes it wider.
3. My measurements are never changed, and no arrow is given a negative amount to make them fit.
4. If my figures disagree as written, I'm shown together the ones that disagree: as a conflict, or
   as a gap if my margins let them all be true. So a margin never hides a loss. On a solved sheet,
   every step or group whose weights in and out are all given, and don't add up, has a gap. A group
   is the steps that are joined by unweighed arrows.
5. A figure counts for the arrow that I wrote it beside. If that's unclear, I'm asked to move it.
6. A weighing that I'm sent to make settles what I was told it would.
7. The drawing that comes back is still my drawing, and what was deduced never passes for measured.

## Other rules

### Steps and arrows
- Two steps can't share a name. Whatever is in a step's brackets is its name, even a figure.
- A `<` or `>` with no shaft isn't an arrow if a number comes next.
- A dash, an arrow sign or punctuation that leads away from a step, such as `:` or `===`, is refused
  as a line. Most single marks aren't if they're written on to a word or the step, as in `etc.` or
  `[Peel]*`. Right above or below a step, nor is punctuation between a label's words, a dash in a
  label at an arrow's side, a bullet, or a title's frame or underline.
- Words that lead from a loose end straight to a step, or to an arrow that goes on, are refused.

### Which arrow a label belongs to
- A label belongs first to a loose end that points at it, then to an upright line within one space
  or a level line that it lies wholly along, and last to any other line that it touches.
- A label with a figure is refused, as a tie is, if it's even partly right above or below a level
  arrow and ends within one space to the left of another arrow's upright line. That's so even at a
  loose end. A corner is part of both its lines.
- Text that's right above or below another arrow's label is refused if it could be one more line of
  it. That's so if the label is at the end of an upright arrow and the text is straight on from it.
  It's also so if the text barely touches its own arrow, or doesn't, or if it starts in the label's
  column and no loose end points at it.
- Text that's beside no arrow and has no digits is left alone, as a title.

### What a label says
- A number in a label is written with 0 to 9, and needs a unit. A decimal comma, a range, a figure
  for dry matter and a percentage of something else are refused. So are a limit (`≤ 12%`, `at least
  5 kg`), an estimate (`about 5 kg`) and the weight of one among several (`50 kg x20`, `50 kg each`).
- A name may have digits, as `TME419` does, but one that runs into a weight, as `roots1000kg` does,
  is refused. Streams that share a name are told apart by their routes.
- On an arrow that has a figure, `solids` means dry matter, and so does `dry` unless it leads a name
  in the same line, as in `dry flour`.
- A word for a yield or a loss counts in any of an arrow's labels, even as in `peel-loss`. Each
  percentage then needs its own `water` or `moisture`, right after it or right before, as in
  `moisture content of 12%`. That may be on the next line of the same label. `100%` needs none,
  unless the arrow has `yield`, `recovery` or `share`. `20% water removed` is refused too.
- `starch 25%` is starch with 25% water. But if an arrow's words come in several pieces, as in
  `roots, starch 25%` or `roots (fresh) 65%`, a percentage that follows a word has to say that it's
  of water, unless it's 100%.
- Words right under a bare percentage are the stream's name if it has no other, and are refused if
  it has. A line that comes after a percentage can't begin with `of`, `by` or `per`.
- `product` is refused if it runs on from other words in its line, as in `waste product` or `flour
  product`. `by-product` is just a name.

### Margins
- A margin comes right after its figure, on the same line. It needs a unit unless it's 0, and a
  figure with no unit takes its margin's. It may be larger than its figure. A negative margin, one of
  the wrong kind and a second one on the same figure are refused. So are `100 ± 0%` and `0 ± 0 kg`.
- A margins line begins with `margins:`, in any case, and may stand anywhere above the results. A
  second or unreadable one is refused. A line that also has a step and an arrow is part of the
  drawing.
- These are refused, so that a margin and a measurement aren't taken for each other:
  - a margins line whose parts are two or more spaces or a tab apart, with no comma between them;
  - a label that's only a figure, in the row right under the margins line and sharing a column with
    it. `65% water` is only a figure, but `800 ± 5 kg` and `800 kg 65%` are more;
  - a label that has a figure and begins with the word `margin` or `margins`, on a row with no step;
  - `-/+` in a label.

### Balances, conflicts and gaps
- Any step may separate its material, so two arrows out of one step needn't be equally wet.
- A water figure means that a sample was taken, so it's a conflict if the other figures leave that
  arrow empty. That doesn't apply to 100%, or to an arrow that's weighed at 0 kg.
- An arrow may have two weights or two water figures. Both hold, so if they differ, that's a gap or a
  conflict, though not between the water figures of an arrow that's weighed at 0 kg. The table shows
  the first, and a group's totals count the first weight.
- Conflicts and gaps are looked for around each step, then among the weights around each group of
  two or more whose totals differ as written, and last among the figures that are in no step's
  conflict. They're listed in that order, and none twice. Mending one may bring another to light.

### The results
- The yield is the product's weight over that of all the feeds, apart from those marked 100% water.
  The same ratio is given for dry matter.
- If several outlets could be the farthest from a feed, and none is marked, each gets a yield.
- A deduced figure is rounded half up to one decimal place, or to three digits if that's more. The
  ends of a range have the same digits.
- A range may end at a value that can be approached but not reached, such as 0 kg for a stream whose
  water was sampled.
- An empty stream has no water percentage. It's shown as `-`, and gets no note for it.
- A step is open while one of its streams has no upper limit.
- Arrows are lengthened, and rows added, to make room for notes. A note that still has no room is
  listed under the drawing.
- Anything in braces is refused, unless it's letter for letter a note that the program could write.

### The advice
- A product that's pure water is weighed first as any other is. Only that first weighing of the
  product can say "That settles the yield by weight", ahead of its other lines.
- Each other weighing is the one that settles the most figures, given those before it. Pure water
  that leaves is weighed only if nothing else will do. Water tests come after all weighings.
- If only pure water that leaves could have several weights, every stream is still called settled.
- The stream to weigh for narrower ranges is chosen by its exact range, and is the first in the
  table on a tie. No upper limit counts as widest.
