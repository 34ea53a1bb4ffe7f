# Notes

## Open questions
None.

## What must always hold
A puzzle here is one of the ten exercises, or one of the 300 practice tracts.

### The ground
1. A later deed never takes ground from an earlier one. A sale gets all the ground that it calls for
   and that is still unsold, and no other ground.
2. Parcels and unsold gaps add up exactly to the measured frontage, in hundredths of a foot, and no
   ground has two owners.
3. Any arrangement that matches all the markers is accepted, and no other is.
4. Lots created together share any error in proportion, to within a hundredth of a foot.
5. A tract lists its deeds by their west lines on paper, with ties in either order, and each has some
   width on paper. A subdivision's lots keep that order on the ground and in the table.

### The moves
6. A deed that on paper lies wholly inside another is always sold alone. Other neighbors can always be
   nested, whatever the tract measures, and every subdivision is an unbroken run of neighbors.
7. A move leaves the other sales' lots and order alone, and a refused one rearranges nothing. In every
   puzzle, any advice that comes with a refusal works.

### The puzzles
8. Every puzzle can be solved with the keys, and none starts out solved. Each has a deed, a hint and a
   marker, and its markers stand between the tract's corners.
9. In no arrangement of any puzzle does a deed that holds ground lie wholly outside its own call.
10. A number always opens its own puzzle, typed or pasted, with leading zeros or without. It's the same
    puzzle on any machine, and no two have the same figures. The prompt shows the number that Enter
    will try.
11. All of a practice tract's solutions give each buyer the same ground, and every buyer gets some.
    There are two buyers of whom the same one comes first in them all. The story and the first two
    hints are true of every solution, and the third hint spells one out.
12. Tracts 100 to 199 have 3 or 4 deeds and no subdivision in any solution, 200 to 299 have 4 or 5
    and exactly one, and 300 to 399 have 5 or 6 and exactly two.
13. A practice tract is 150 to 700 ft on paper, and measures more or less than that, by at most 5%.
    Each deed is at least 30 ft wide on paper, lies wholly inside no other there, and stays between
    the corners on paper and as measured. Its buyers' names differ, and so do its markers'.
14. Each level has both numbers of deeds, all three wordings, 25 or more short tracts, 25 or more long
    ones, and 10 or more that leave a gap when solved. No arrangement solves over a third of a level.

### The screen
15. The worked arithmetic is right, and agrees with the map. Every lot's share can be checked by itself,
    with one multiplication and one division that are printed there. The lot gets just that, unless its
    subdivision's shares don't add up to its ground. Then the page also prints each hundredth that's
    added or taken off, and the sums that it follows from.
16. At 80 by 24, no part of a puzzle's screen is cut off, and the rules page tells of rounding and of
    the odd hundredth without scrolling.
17. Every piece of disputed ground that a buyer holds shows as shading in that buyer's parcel. Where a
    parcel begins or ends in disputed ground, there's shading right beside that line, and a parcel with
    no disputed ground has none. That holds at 80 by 24 and in larger windows.
18. No line is lost from the map, and a line is drawn under a marker only if it matches it. Any
    other line is drawn on the correct side of it.
19. The program starts, and any tract opens, within a quarter of a second.

## Other rules
- Subdivisions are one level deep, so nesting one into another merges them.
- A deed lies wholly inside another even if they share one line or both. Pressing → on it gives that
  reason, even when there's no sale above.
- Pressing → on the earliest sale points to the sale below exactly when the two can be nested.
- Undo takes back exactly the latest change, even a restart, which returns to the opening arrangement.
- A deed whose ground was all sold before gets nothing. One that an earlier deed cuts through gets
  the pieces on both sides, and so may a lot in a subdivision.
- A subdivision shares ground lost to earlier deeds as it shares a shortage, wherever that ground is.
- A marker doesn't name its corner. It's matched when anybody's ground begins or ends exactly on it.
  The edge of an unsold gap counts, and a miss of a hundredth doesn't.
- Every puzzle is open from the start, with its deeds sold one at a time from west to east. Until the
  program ends, each keeps its arrangement, its selection, its notice, its place in the hints and its
  moves to undo.
- A puzzle keeps its check mark once it has been solved. It then counts as solved, in the title bar and
  for an empty entry at the prompt, however it's arranged now.
- A practice tract's deeds leave no gap on paper, and its story gives the number of buyers and says
  whether the tract is short or long.
- The prompt's refusal covers the puzzle's notice until the next action or change of puzzle.
- Backspace erases the last digit that the prompt shows, so one press empties an entry of 07 or 000.
- Only 0 to 9 are digits in a paste, and not those of other scripts.
- The map stretches short distances so that they can be seen.
