# Notes

## Open questions
- Should a subdivision share ground that it lost to an earlier deed? Here it does, as it shares a
  shortage, so a lot can shift off the ground that its own deed calls for. In exercise 7's solution,
  Agnew gives up 16.67 ft for a chapel that's inside Baird's lot. In a new exercise a lot could shift
  off entirely, as in a test in src/survey.tests, where a deed for 100 to 110 gets 140 to 146. The
  alternative is to draw the lots first, and take the loss from those that it falls in. That would
  move markers in exercises 6 to 10.
- Should a subdivision nest inside another? Here deeds nest into subdivisions, one level deep, and
  nesting one subdivision into another merges them. Reselling one lot in parts isn't covered.
- Does a marker say whose corner it was? Here it doesn't, so any boundary can match it.
- Should progress be saved? The spec doesn't ask for it, so the program touches no files.

## What must always hold
1. A later deed never takes ground from an earlier one.
2. Parcels and unsold gaps add up exactly to the measured frontage, in hundredths of a foot, and no
   ground has two owners.
3. A sale gets all the ground that it calls for and that is still unsold, and no other ground.
4. Lots created together share any error in proportion, to within a hundredth of a foot.
5. Any arrangement that matches all the markers is accepted, and no other is.
6. Every exercise can be solved with the keys, and none starts out solved. Each has a deed, a hint and
   a marker, and its markers stand between the tract's corners.
7. The worked arithmetic is right, and agrees with the map.
8. Neighbors can always be nested, and every subdivision is an unbroken run of neighbors. Two deeds
   are neighbors when they meet at a line or overlap in part on paper, whatever the tract measures.
9. A deed that on paper lies wholly inside another is always sold alone.
10. In no arrangement of any exercise does a deed that holds ground lie wholly outside its own call.
11. A tract lists its deeds by their west lines on paper, with ties in either order, and each has some
    width on paper. A subdivision's lots keep that order on the ground and in the table.
12. A move leaves the other sales' lots and order alone, and a refused one rearranges nothing. In
    every exercise, any advice that comes with a refusal works.
13. At 80 by 24, no part of an exercise's screen is cut off.

## Other rules
- A subdivision calls for everything between its outermost lines.
- A deed lies wholly inside another even if they share one line or both. Pressing → on it gives that
  reason, even when there's no sale above.
- In a subdivision, each line is rounded to the nearest hundredth, with a half going east. A lot's
  width is the difference between its lines.
- A deed whose ground was all sold before gets nothing. One that an earlier deed cuts through gets
  the pieces on both sides, and so may a lot in a subdivision.
- A subdivision shares ground lost to earlier deeds as it shares a shortage, wherever that ground is.
- Pressing → on the earliest sale points to the sale below only if that can be nested with it.
- A marker is matched when somebody's ground begins or ends exactly on it. The edge of an unsold gap
  counts, and a miss of a hundredth doesn't.
- Every exercise is open from the start, with its deeds sold one at a time from west to east. Each
  keeps its arrangement, and its check mark once it has been solved, until the program ends.
- The map stretches short distances so that they can be seen. A line is drawn under a marker only if
  it matches it. Ground is shaded as disputed wherever two deeds call for it, whoever holds it.
