# Notes

## Open questions
None.

## What must always hold
An exercise here is one of the course's ten, or one of the 300 practice tracts.

1. A later deed never takes ground from an earlier one.
2. Parcels and unsold gaps add up exactly to the measured frontage, in hundredths of a foot, and no
   ground has two owners.
3. A sale gets all the ground that it calls for and that is still unsold, and no other ground.
4. Lots created together share any error in proportion, to within a hundredth of a foot.
5. Any arrangement that matches all the markers is accepted, and no other is.
6. Every exercise can be solved with the keys, and none starts out solved. Each has a deed, a hint and
   a marker, and its markers stand between the tract's corners.
7. The worked arithmetic is right, and agrees with the map.
8. Neighbors can always be nested, and every subdivision is an unbroken run of neighbors. Two deeds
   are neighbors when they meet at a line or overlap in part on paper, whatever the tract measures.
9. A deed that on paper lies wholly inside another is always sold alone.
10. In no arrangement of any exercise does a deed that holds ground lie wholly outside its own call.
11. A tract lists its deeds by their west lines on paper, with ties in either order, and each has some
    width on paper. A subdivision's lots keep that order on the ground and in the table.
12. A move leaves the other sales' lots and order alone, and a refused one rearranges nothing. In
    every exercise, any advice that comes with a refusal works.
13. At 80 by 24, no part of an exercise's screen is cut off.
14. All the arrangements that match a practice tract's markers give each buyer the same ground, and
    every buyer gets some.
15. Tracts 100 to 199 have 3 or 4 deeds and no subdivision in any solution, 200 to 299 have 4 or 5
    and exactly one, and 300 to 399 have 5 or 6 and exactly two. In each tract there are two buyers
    of whom the same one comes first in every solution.
16. A practice tract is 150 to 700 ft on paper, and measures more or less than that, by at most 5%.
    Each deed is at least 30 ft wide on paper, lies wholly inside no other there, and stays between
    the corners on paper and as measured. Its buyers' names differ, and so do its markers'.
17. A practice tract's story and first two hints are true of every solution, and its third hint
    spells out one solution.
18. A number always gives the same tract, on any machine, and no two have the same figures.
19. Each level has both numbers of deeds, all three wordings, 25 or more short tracts, 25 or more long
    ones, and 10 or more that leave a gap when solved. No arrangement solves over a third of a level.
20. The program starts, and any tract opens, within a quarter of a second.
21. Every lot's share can be checked by itself, with one multiplication and one division that are
    printed on the arithmetic page. The lot gets just that, unless its subdivision's shares don't add
    up to its ground. Then the page also prints each hundredth that's added or taken off.
22. Every hundredth that a lot gains or loses follows from sums printed on the arithmetic page.
23. At 80 by 24, the rules page tells of rounding and of the odd hundredth without scrolling.
24. Every piece of disputed ground that a buyer holds shows as shading in that buyer's parcel. Where a
    parcel begins or ends in disputed ground, there's shading right beside that line, and a parcel with
    no disputed ground has none. That holds at 80 by 24 and in larger windows.
25. No line is lost from the map, and a line is drawn under a marker only if it matches it.
26. A number from 1 to 10 or 100 to 399 opens its own puzzle, typed or pasted, with leading zeros or
    without. The prompt shows the number that Enter will try.

## Other rules
- A subdivision calls for everything between its outermost lines.
- Subdivisions are one level deep, so nesting one into another merges them.
- A deed lies wholly inside another even if they share one line or both. Pressing → on it gives that
  reason, even when there's no sale above.
- A lot's share is its width on paper, times its subdivision's ground, divided by the lots' total on
  paper. Only the answer is rounded, to the nearest hundredth, with a half going up.
- A deed whose ground was all sold before gets nothing. One that an earlier deed cuts through gets
  the pieces on both sides, and so may a lot in a subdivision.
- A subdivision shares ground lost to earlier deeds as it shares a shortage, wherever that ground is.
- Pressing → on the earliest sale points to the sale below only if that can be nested with it.
- A marker doesn't name its corner. It's matched when anybody's ground begins or ends exactly on it.
  The edge of an unsold gap counts, and a miss of a hundredth doesn't.
- Every exercise is open from the start, with its deeds sold one at a time from west to east. Each
  keeps its arrangement, and its check mark once it has been solved, until the program ends.
- A practice tract counts as solved, in the title bar and for an empty entry at the prompt, once it
  has its check mark, however it's arranged now.
- A practice tract's deeds leave no gap on paper, and its story also gives the number of buyers and
  says whether the tract is short or long.
- The prompt's refusal takes the place of the notice until the next action or change of exercise.
- Backspace erases the last digit that the prompt shows, so one press empties an entry of 07 or 000.
- Only 0 to 9 are digits in a paste, and not those of other scripts.
- The map stretches short distances so that they can be seen.
