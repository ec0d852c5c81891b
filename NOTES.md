# Notes

## Open questions
- **Should a conflict in one corner stop the whole sheet from being solved?** Here it does, since
  nobody knows which figure is wrong, or whether an arrow is missing.
- **Should small disagreements be tolerated?** The spec says "exactly" and "never adjusted", so they
  aren't. A sheet with more figures than it needs will nearly always conflict a little. The report
  gives the size of the gap, and the reader judges it.
- **What is the overall yield?** The spec doesn't say. Here it's the product's weight over the weight
  of all the feeds, apart from those marked 100% water. The same ratio is given for dry matter.

## Rules that must always hold
1. In every solved step, the dry matter and the water that go in are exactly what comes out.
2. Nothing is guessed. A figure is filled in if, and only if, my measurements leave it one value.
3. My measurements are never changed, and no arrow is given a negative amount to make them fit.
4. If my measurements can't all be true, I'm told so, and shown together the ones that disagree.
5. A figure counts for the arrow that I wrote it beside. If that's unclear, I'm asked to move it.
6. A weighing that I'm sent to make settles what I was told it would.
7. The drawing that comes back is still my drawing, and what was deduced never passes for measured.
