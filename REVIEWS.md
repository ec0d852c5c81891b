# Reviews

## 2027-01-09, at 427c4e5
Three bugs, all in reading the drawing. I found no wrong figure in the balance, the ranges or the
conflicts, but see the first question for the owner: a second loss can go unlisted.

### What I tried
- 3,000 random sheets of up to four steps, with loops, empty streams and margins, against an exact
  solver of my own. The streams' figures and ranges, the yields and the conflicts all matched, and
  gaps came when they should. I followed the advice too, which turned up the second question below.
- About 3,500 random layouts with corners and crossings. I read the output back, and on 2,100 typed
  a measurement over each `{?…}`. In 28 layouts, a label counted for another arrow than I meant. The
  six that I looked at follow NOTES.md's rule for labels (the fourth question).
- 30,000 damaged drawings, and the example cut short at every character. Nothing panicked.
- Over 200 labels and drawings by hand, a byte-order mark, CR LF, a link, the same drawing twice,
  and the program piped into itself.
- Lines with margins, side feeds and loops. 160 of twenty steps took at most 2.3 seconds each. Of 24
  with forty steps, two with a conflict took 26 and 30 seconds, where README.md saw up to 8.

### Bug 1: a side stream that's drawn with a long dash is left out, and the yield is 100%
```text
roots 1000 kg 65%
  |
  v
[Peel] — peels
  |
  v
peeled
```
**Right answer:** a refusal at the dash, as there is for `[Peel] -- peels`, which word processors
and phones turn into this. NOTES.md says that punctuation which leads away from a step is refused,
and README.md says that of a line that leads nowhere.

**What it did:** it exits with 0, has no row for the peels, and gives `peeled` as `=1000 kg`. It says
"100% by weight, 100% by dry matter" and "Every stream is settled, so there's nothing more to weigh".

The same happens with `–`, `——` or `🡪` in place of the dash, and with either of these:
```text
roots 1000 kg 65% ---> [Peel] ---> peeled      roots 1000 kg 65% ---> [Peel] ---> peeled
                         \/                                              \__ peels
                        peels
```
In the second, the product is called `peeled \__ peels`. A `\` by itself is refused.

### Bug 2: `yield of 40%` and `loss of 20%` are taken for water
```text
roots 1000 kg 65% --> [Dry] --> flour, yield of 40%
                        |
                        v
                      steam 100%
```
**Right answer:** a refusal, as there is for `flour, yield 40%`. NOTES.md says that a percentage of
something else is refused, and README.md names `loss` as a word that it's recognized by.

**What it did:** it exits with 0, gives the flour 40% water and `~583.3 kg`, and says that the yield
is "~58.3% by weight" and that every stream is settled. The label says that the yield is 40%.

`loss of 20%`, `losses of 5%`, `loss at 5%`, `peel loss is 5%`, `yield is 25%` and `recovery rate
25%` are read as water too.

### Bug 3: a mistyped margins line becomes the weight of the feed
```text
margin: 0.5 kg
roots 65% water --> [Dry] --> chips 12% water
                      |
                      v
                    steam 100%
```
**Right answer:** a refusal that says "margin". The ticket for margins asks for that if a margins
line is unreadable, or a margin has no figure. Nothing on this sheet was weighed.

**What it did:** it exits with 0, shows `margin roots` as measured at 0.5 kg, deduces `~0.199 kg` of
chips, and says that there's nothing more to weigh.

`margins 5 kg` and `margins = 0.5 kg` do the same, if they're right above or below a label.

### For the owner to decide
Each of these keeps to the rules as they're written, but could mislead someone.

1. **Should every loss get a gap?** This sheet loses 1 kg and then 9 kg. It's solved, with a yield
   of 100%, and its only gap is the 1 kg. The mash is in no gap, and with these margins nothing will
   bring the 9 kg to light. The gaps are the conflicts that it would have with no margins, as the
   ticket for margins asks, but that ticket also wants to "still see every loss" (rule 9).
   ```text
   margins: 5 kg

   roots 100 kg --> [Wash] --> [Peel] ----------> [Grate] --> [Sieve] --> mash 90 kg
                                        99 kg
   ```
2. **Should the advice say "settles" of a weight that will still be unknown?** This sheet says
   "Weigh old chips. That settles the weight of blend and new chips." Write in `100 kg`, or any
   other weight, and both are still `? kg`, since the margins leave them no upper limit. Weighing
   the blend would have given them all a range. That's "settled" as the ticket defines it, but the
   same promise about a yield is held back, for the sake of rule 6. It came up on 25 of the 3,000
   random sheets.
   ```text
   margins: 0.5 kg, 0.5%

     old chips 12.4%
            |
            v
          [Mix] ---> blend 12%
            ^
            |
     new chips 11.8%
   ```
3. **Should a process that's continued lower on the page be refused?** If one row ends in
   `--> peeled 800 kg` and another begins with `peeled 800 kg -->`, the peeled roots count as a second
   feed. So 300 kg of flour from 1000 kg of roots has a yield of "~16.7% by weight", not 30%. The
   yield line does name both feeds.
4. **Should a label's second line be refused if another arrow passes within a space of it?** It's
   refused only if it starts in the first line's column. Here the two end in the same column, and
   the 1000 kg at 12% goes to the rework:
   ```text
   +-----------------------------+
   |                             |
   |       roots --> [Mill] --> [Sift] --> flour
   | 1000 kg 12%       ^
   |                   |
   +-------------------+
   ```
5. **Should two equal weights on one arrow be refused?** `roots 500 kg` above `maize 500 kg`, or
   `roots 500 kg and 500 kg`, is one stream of 500 kg. Unequal weights would be a conflict.
6. **Should more counts, estimates and limits be refused?** README.md says that they're known only
   by some words. `two bags of 50 kg`, `thirty 50 kg sacks` and `50 kg apiece` all weigh 50 kg.
   `ca. 800 kg` and `800 kg?` are exact, and `target 12%` is a measurement. `each`, `max`, `≤` and
   `dry basis` aren't read at all if they're two spaces from the label.
7. **Should `product` on a line of its own always be the mark?** `waste` with `product` under it
   makes the waste the product, and so does `by-` with `product` under it.
8. **Should a conflict say when a limit can't be reached?** With `roots 800 kg` going in, and `peeled
   805 ± 5 kg` and `peels 70%` coming out, the row for `peeled` says "the others allow at most
   800 kg". That's within its margin, so it reads as no conflict. It has to be less than 800 kg.
9. **README.md's Limits are as it says, and none gives a warning.** An edited `{=950 kg}` is rubbed
   out, `roots starch 25%` is 25% water, `650 kg water` is the whole weight, and `[Peel 80 kg]` weighs
   nothing. With margins and 100 kg of rinse water, a product of 101 kg leaves the promised yield
   unknown. The owner has already chosen to keep the first four.

## 2027-01-09, second review, at c1a701b
Five new bugs. The first four give a wrong answer with exit 0, and the fifth is in the advice. The
code is the same as at the review above, so its bugs and questions are still open.

### What I tried
- About 7,000 measurements typed in place of a `{?…}` that's shorter than they are (bug 2).
- About 100 drawings by hand, with text on and under the margins line, labels on both sides of an
  arrow, `product` in a phrase, water that's deduced to be pure, two processes on a page and names
  in other scripts. Also the options, a folder, UTF-16, bare CRs and an escape code in a comment.
- 600 random plants of 8 or 20 steps with margins, bypasses and overlapping loops, and 48
  counter-current washers. None panicked, and the slowest took 3.2 seconds. I didn't check their
  figures against a second solver, as the review above did for small sheets.
- 1,200 cramped drawings of 6 to 100 steps, which all read back as themselves. Also grids, parallel
  arrows and a loop at every step. The slowest had 100 steps, and took 3.7 seconds.

### Bug 1: a label on the same row as the margins line becomes a margin
```text
margins: 0.5%                    780 kg
roots 800 kg --> [Wash] ---------------------> [Grate] --> mash 500 kg
```
**Right answer:** the two conflicts that it gives with `780 kg` on a row of its own, or a refusal. The
figure is right above an arrow, and twenty spaces from the margins, so rule 5 applies.

**What it did:** it exits with 0, drops the 780 kg as a weighing, and shows `800 ± 780 kg` and
`500 ± 780 kg`. The loss of 300 kg is only a gap, and the yield is "100% by weight". Likewise
`45% water` on the row of `margins: 0.5 kg` gives the water figures a margin of 45 points.

It goes wrong the other way too. Here the roots are measured at 0.5% water, with no warning:
```text
margins: 0.5 kg
         0.5%
roots 1000 kg --> [Peel] --> flour
```

### Bug 2: a measurement that's typed in place of a note can go to another arrow
```text
roots 1000 kg 65% --> [Peel] ---> [Press] --> cake (product)
                        |             |
                        v             v
                      peels         juice
                      200 kg        300 kg
```
This says "Test the water in Peel to Press. That settles the water in peels", and puts that stream's
`{?%}` under its arrow. Type `63% water` over the note, starting at its brace, as README.md says to:
```text
                          {=800 kg}    {=500 kg}
roots 1000 kg 65% --> [Peel] ---> [Press] --> cake (product)
                        |   63% water |   {?%}
                   {?%} v        {?%} v
                      peels         juice
                      200 kg        300 kg
```
**Right answer:** 63% for Peel to Press and `=73%` for the peels, as it gives for a bare `63%` there,
or a request to move the figure (rules 5 and 6). NOTES.md's order for labels does favour the upright
line, but it was the program that chose this place.

**What it did:** it exits with 0, and shows the juice as measured at 63%, with `=111 kg` of dry
matter. It asks for the same test again.

On short cramped lines I typed nine characters over a note 2,670 times, into blank space, so that
nothing else moved. In 199 the answer differed, with no refusal, from that for the same figure
written to fit the note. Another 295 were refused.

### Bug 3: a loss that's written as "100 kg of product" is added to the yield
```text
roots 1000 kg --> [Mill] ---> flour (product)
                    |
                    v
                  lost 100 kg of product
```
**Right answer:** a refusal, as there is for `lost product 100 kg`, or a yield of 90%. NOTES.md says
that `product` is refused if it runs on from other words.

**What it did:** it exits with 0, and says "Yield of flour and lost from roots: 100% by weight".
`spillage, 100 kg of product` does the same. If the flour isn't marked, the spill is the only product.

### Bug 4: `yield` above an arrow and `40%` below it is taken for water
```text
                                  yield
roots 1000 kg 65% --> [Dry] ----------------> [Mill] --> flour
                        |          40%
                        v
                      steam 100%
```
**Right answer:** a refusal, as there is when both are above the arrow, on one line or on two.

**What it did:** it exits with 0, gives the flour `=40%` water, and says that the yield is "~58.3% by
weight" and that every stream is settled. It's the same with `loss`, or with the two swapped.

Like bug 2 of the review above, these are read as water too: `flour, yield by weight 40%`, which is
the program's own phrase, `chips, lost 50% water` and `roots 1000 kg, starch content of 25%`.

### Bug 5: I'm sent to weigh pure water that leaves, if its 100% was deduced
```text
margins: 0.5 kg, 0.5%

        steam <-- [Chimney]
                     ^
                     | 100%
                     |
roots 1000 kg 65% -> [Dry] --> flour 12% (product)
```
**Right answer:** any stream but the steam. The ticket for margins says "never pure water that
leaves", and so does README.md. With `steam 100%` it does name another.

**What it did:** it shows the steam as `=100%` water, and says "To narrow the ranges, weigh steam."

"Measure next" does it too. This begins with "Weigh overflow", which is shown as `=100%`, though
weighing the mud would settle as much:
```text
river 2000 kg 100% --> [Tank] --> overflow
                         |
                         v
roots 1000 kg ------> [Wash] ---> washed 1020 kg (product)
                         |
                         v
                       mud
```

### For the owner to decide
These go on from the nine above.

10. **Can water that's deduced to be pure be the product?** Take `(product)` off the first sheet of
    bug 5, and the only yield is "of steam from roots", with 0% by dry matter. The steam is the
    farthest outlet, and it's passed over only if it's marked `100%`.
11. **Should a dash before a weight be refused?** `- 200 kg` under the arrow out of `[Peel]` may mean
    that 200 kg came off. It's read as the arrow's weight, so 1000 kg of roots yields 20%, not 80%.
    So are `– 200 kg`, `minus 200 kg` and `less 200 kg`, though `-200 kg` is refused. In the same
    way, `|- peels 200 kg` on an upright arrow is that arrow's label, and not a branch.
12. **Should two processes on one page share their feeds?** With a gari line above a maize line, and
    no arrow between them, 400 kg of gari from 1000 kg of roots is "~26.7% by weight", since 500 kg
    of maize is counted. That's the yield as it's defined, and the line does name both feeds.
13. **Should `water` stay in a stream's name?** `waste water 95%` is called "waste", and `fruit water
    95%` "fruit". If the same step also has `waste 70%`, the advice calls them `waste (out of Press)
    (1)` and `waste (out of Press) (2)`.
