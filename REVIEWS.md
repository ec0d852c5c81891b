# Reviews

## 2027-01-09, at 427c4e5
Three bugs, all in reading the drawing. I found no wrong figure in the balance, the ranges or the
conflicts, but see the first question for the owner: a second loss can go unlisted.

### What I tried
- 3,000 random sheets of up to four steps, with loops, empty streams and margins, against an exact
  solver of my own. The streams' figures and ranges, the yields and the conflicts all matched, and
  gaps came when they should. I followed the advice too, which turned up the second question below.
- About 3,500 random layouts with corners and crossings. I read the output back, and on 2,100 typed
  a measurement over each `{?…}`. In 28 layouts, a label counted for another arrow than I meant. The
  six that I looked at follow NOTES.md's rule for labels (the fourth question).
- 30,000 damaged drawings, and the example cut short at every character. Nothing panicked.
- Over 200 labels and drawings by hand, a byte-order mark, CR LF, a link, the same drawing twice,
  and the program piped into itself.
- Lines with margins, side feeds and loops. 160 of twenty steps took at most 2.3 seconds each. Of 24
  with forty steps, two with a conflict took 26 and 30 seconds, where README.md saw up to 8.

### Bug 1: a side stream that's drawn with a long dash is left out, and the yield is 100%
```text
roots 1000 kg 65%
  |
  v
[Peel] — peels
  |
  v
peeled
```
**Right answer:** a refusal at the dash, as there is for `[Peel] -- peels`, which word processors
and phones turn into this. NOTES.md says that punctuation which leads away from a step is refused,
and README.md says that of a line that leads nowhere.

**What it did:** it exits with 0, has no row for the peels, and gives `peeled` as `=1000 kg`. It says
"100% by weight, 100% by dry matter" and "Every stream is settled, so there's nothing more to weigh".

The same happens with `–`, `——` or `🡪` in place of the dash, and with either of these:
```text
roots 1000 kg 65% ---> [Peel] ---> peeled      roots 1000 kg 65% ---> [Peel] ---> peeled
                         \/                                              \__ peels
                        peels
```
In the second, the product is called `peeled \__ peels`. A `\` by itself is refused.

### Bug 2: `yield of 40%` and `loss of 20%` are taken for water
```text
roots 1000 kg 65% --> [Dry] --> flour, yield of 40%
                        |
                        v
                      steam 100%
```
**Right answer:** a refusal, as there is for `flour, yield 40%`. NOTES.md says that a percentage of
something else is refused, and README.md names `loss` as a word that it's recognized by.

**What it did:** it exits with 0, gives the flour 40% water and `~583.3 kg`, and says that the yield
is "~58.3% by weight" and that every stream is settled. The label says that the yield is 40%.

`loss of 20%`, `losses of 5%`, `loss at 5%`, `peel loss is 5%`, `yield is 25%` and `recovery rate
25%` are read as water too.

### Bug 3: a mistyped margins line becomes the weight of the feed
```text
margin: 0.5 kg
roots 65% water --> [Dry] --> chips 12% water
                      |
                      v
                    steam 100%
```
**Right answer:** a refusal that says "margin". The ticket for margins asks for that if a margins
line is unreadable, or a margin has no figure. Nothing on this sheet was weighed.

**What it did:** it exits with 0, shows `margin roots` as measured at 0.5 kg, deduces `~0.199 kg` of
chips, and says that there's nothing more to weigh.

`margins 5 kg` and `margins = 0.5 kg` do the same, if they're right above or below a label.

### For the owner to decide
Each of these keeps to the rules as they're written, but could mislead someone.

1. **Should every loss get a gap?** This sheet loses 1 kg and then 9 kg. It's solved, with a yield
   of 100%, and its only gap is the 1 kg. The mash is in no gap, and with these margins nothing will
   bring the 9 kg to light. The gaps are the conflicts that it would have with no margins, as the
   ticket for margins asks, but that ticket also wants to "still see every loss" (rule 9).
   ```text
   margins: 5 kg

   roots 100 kg --> [Wash] --> [Peel] ----------> [Grate] --> [Sieve] --> mash 90 kg
                                        99 kg
   ```
2. **Should the advice say "settles" of a weight that will still be unknown?** This sheet says
   "Weigh old chips. That settles the weight of blend and new chips." Write in `100 kg`, or any
   other weight, and both are still `? kg`, since the margins leave them no upper limit. Weighing
   the blend would have given them all a range. That's "settled" as the ticket defines it, but the
   same promise about a yield is held back, for the sake of rule 6. It came up on 25 of the 3,000
   random sheets.
   ```text
   margins: 0.5 kg, 0.5%

     old chips 12.4%
            |
            v
          [Mix] ---> blend 12%
            ^
            |
     new chips 11.8%
   ```
3. **Should a process that's continued lower on the page be refused?** If one row ends in
   `--> peeled 800 kg` and another begins with `peeled 800 kg -->`, the peeled roots count as a second
   feed. So 300 kg of flour from 1000 kg of roots has a yield of "~16.7% by weight", not 30%. The
   yield line does name both feeds.
4. **Should a label's second line be refused if another arrow passes within a space of it?** It's
   refused only if it starts in the first line's column. Here the two end in the same column, and
   the 1000 kg at 12% goes to the rework:
   ```text
   +-----------------------------+
   |                             |
   |       roots --> [Mill] --> [Sift] --> flour
   | 1000 kg 12%       ^
   |                   |
   +-------------------+
   ```
5. **Should two equal weights on one arrow be refused?** `roots 500 kg` above `maize 500 kg`, or
   `roots 500 kg and 500 kg`, is one stream of 500 kg. Unequal weights would be a conflict.
6. **Should more counts, estimates and limits be refused?** README.md says that they're known only
   by some words. `two bags of 50 kg`, `thirty 50 kg sacks` and `50 kg apiece` all weigh 50 kg.
   `ca. 800 kg` and `800 kg?` are exact, and `target 12%` is a measurement. `each`, `max`, `≤` and
   `dry basis` aren't read at all if they're two spaces from the label.
7. **Should `product` on a line of its own always be the mark?** `waste` with `product` under it
   makes the waste the product, and so does `by-` with `product` under it.
8. **Should a conflict say when a limit can't be reached?** With `roots 800 kg` going in, and `peeled
   805 ± 5 kg` and `peels 70%` coming out, the row for `peeled` says "the others allow at most
   800 kg". That's within its margin, so it reads as no conflict. It has to be less than 800 kg.
9. **README.md's Limits are as it says, and none gives a warning.** An edited `{=950 kg}` is rubbed
   out, `roots starch 25%` is 25% water, `650 kg water` is the whole weight, and `[Peel 80 kg]` weighs
   nothing. With margins and 100 kg of rinse water, a product of 101 kg leaves the promised yield
   unknown. The owner has already chosen to keep the first four.
