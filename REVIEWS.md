# Reviews

## 2027-01-08, at f1d03dc

**No bug found.**

### What was tried

The built program was played on a pseudo-terminal, and compared with a separate model of the rules
that took each tract's figures from the screen.

- On each of the 310 exercises and tracts, 72 random selections, moves, undos and restarts. After every
  sixth, the table's order and ground, "Solved", and the printed shares, adjustments and parcels agreed
  with the model.
- In the model, all 128,743 arrangements. Every puzzle has a solution, and all of its solutions give
  the same ground. The practice tracts' hints and numbers of subdivisions are true.
- The ticket's six cases, and all 300 tracts solved from their third hints in one sitting.
- A near miss and a tie. In tract 303, sell Bowen, then Carver to Flynn together, then Arnold. The gun
  barrel is 0.01 ft from each side of a gap, and is rightly unmatched.
- Restarting twice and undoing it, undoing past the start, and leaving an exercise and coming back.
- 20,000 random keys in bursts, odd text at the prompt, and windows from 1 by 1 to 500 by 200. Nothing
  crashed. The terminal is put back after `q`, Ctrl-C, Ctrl-Z, SIGTERM, SIGHUP and SIGINT, and `fg`
  resumes with the work kept.

### For the owner to decide

1. **In ten puzzles, the ticket's sum alone misses a marker, even with the right arrangement.** They are
   exercise 6 and tracts 203, 268, 305, 315, 327, 341, 365, 373 and 399. In exercise 6, the field book
   gives 104.66 + 66.60 = 171.26, and the stone is at 171.27. An apprentice who works it on paper first
   may reject the right answer, since the rules page says "exactly" and doesn't mention the adjustment.
   The arithmetic page prints the adjustment, but only README.md and NOTES.md say why it falls on Blake.
   Nineteen puzzles have an adjusted lot in their solution. This is the open question in NOTES.md.
   Should the program teach the adjustment, or should markers keep off the lines that it moves?
2. **Two ways of entering a homework number open a different puzzle.** The prompt and the title bar
   show what happened in both, and no work is lost.
   - Press `t`, paste 247 and press Enter. The paste is ignored, so the entry is empty and tract 100
     opens. Should the prompt take pasted digits?
   - Press `t`, type 0100 and press Enter. Exercise 10 opens, and 0247 is refused. That fits the limit
     of three digits, but NOTES.md's "ignores leading zeros" could be read as promising tract 100.

## 2027-01-08, at b715a75

**No bug found.** This review looked where the one above didn't, and left README.md's account of the
proofs alone.

### What was tried

- **The drawn map.** All 128,743 arrangements were reached by keys in the built program at 80 by 24,
  and 35,383 of them again at each of four larger sizes, up to 237 by 62. The lines, names, widths,
  marker labels and findings, the selected call, "Solved" and the gains and losses after a move all
  agreed with a separate model. So did the shading, except as below.
- **The ten exercises' stories and hints,** against all of their solutions. They're true, except that
  exercise 3's "Boyd came before Alder" leaves out its nested answers, which the owner chose to accept.
- **Scrolling the arithmetic** by arrow, PgDn or wheel, for a random arrangement of each of 60 puzzles.
  No line was lost. The page also survives a resize while scrolled, and reopens at its top.
- **A long sitting,** with 50 moves on each of the 300 tracts, and then 10,000 more on one, all undone
  again. A key took about 3 ms, and the program 21 MB.
- **Terminals:** tmux, NO_COLOR, the C locale, and TERM as dumb, vt100, linux or empty. Keypad Enter, both
  forms of arrow key, clicks, function keys, pasted letters and Ctrl-S did no harm. Closing the terminal
  ends the program. With no terminal, or piped into itself, it refuses with a clear message.

### For the owner to decide

1. **A boundary line can hide a buyer's share of a dispute.** Open exercise 2, and nest all three deeds.
   Bell and Cole both call for 210.00 to 219.60, and Cole holds 2.88 ft of that. His parcel has no
   shading, so it looks as if Bell got it all. The most that's hidden at 80 by 24 is 9.16 ft: in tract
   317, nest Barnes to Fenn and sell Atwood last, and Fenn's 487.67 to 496.83 isn't shaded. It happens in
   some arrangement of 211 puzzles, and in a solution of tracts 264 and 353.

   NOTES.md says that ground is shaded "wherever two deeds call for it, whoever holds it". This isn't
   counted as a bug, since the hidden piece is within the line's own column, the rest of the dispute
   still shows, the figures are right, and the map's test expects it. Should such a piece get a column of
   its own, or should NOTES.md give the exception?
