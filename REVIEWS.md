# Reviews

## 2027-01-08, at f665e6f, after kept seeds were added
**No bug found.**

### What I tried
- 6,000 random solids, on every paper, with up to 58 sides and down to 2 mm cells. Each was made, or
  refused with a reason. None panicked, and the slowest took 6 s.
- 1,500 smaller ones, whose SVG I folded in three dimensions with a script of my own. Each closed,
  with one tab on each seam and no overlap. Walls met at the seams, and left no loop and no cell shut
  off. The key's snake went over every face and through no wall, and its letters matched.
- 300 small classes with kept and dealt seeds, some wrapping past the largest seed. The seeds, and
  the 31 refusals, were those that I got by turning the folded solids. Each page was a single run's,
  apart from its heading and name.
- Odd seeds (signs, other alphabets' digits, leading zeros, one too large, two on a line), odd line
  endings and file names, and UTF-16. I looked at pages in Chromium, with Hebrew, Arabic, Vietnamese,
  emoji and markup in the names. There were no fonts to judge Chinese, Thai or Indian scripts by.
- A list from a pipe, through a link, cut short, and made from the program's own output. Two class
  runs at once, 40 times, and 120 runs under a timer that killed them. No sheet was left without its key.
- 40 children on the largest cube, which took 26 s.

### For the owner to decide
None of these breaks a rule, but each could hurt a user. The worst comes first.

1. **A mistyped seed silently gives a new maze.** `Ben: Seed 500`, `Ben:seed 500` and `Ben seed 500`
   are all names, as the ticket says. Second on a list, with `box 6 6 6 --seed 1`, Ben is dealt seed 2,
   so his new key doesn't fit his old sheet. Should such a line get a warning?
2. **So can a forgotten `--paper`.** With `prism 6 4 6`, `Ben: seed 500` has a route of 64 cells on
   A4, and of 65 on letter. README.md says to use the same paper, but many solids, such as
   `box 6 6 6`, gave the same lengths on A4, letter and A3, so a user may learn not to bother.
3. **Children from two runs often can't all keep their mazes on a small solid.** Make 12 with
   `box 4 4 4 --seed 1` and 12 with `--seed 101`, and copy all 24 seeds into one list. It's refused,
   since seeds 4 and 103 are alike, though both sheets are already printed. That happened to 28 of 30
   such pairs of runs on `box 3 3 3`, 17 on `box 4 4 4`, and none on `box 6 6 6`. This is the first
   open question in NOTES.md. Should it only be a warning?
4. **A latecomer's seed can take another child's maze.** With `box 6 6 6 --seed 1`, Ada alone gets
   seed 1. Add `Ben: seed 1`, and she gets 2, and her old key is replaced with no warning. This is the
   second open question.
5. **Two lists with one file name replace each other's sets.** `c.txt` and `x/c.txt` save the same
   two files, given the same solid, paper, `--seed` and folder. The class ticket chose those names.
6. **More solids are refused than README.md's Limits suggests.** It says "some flat ones from 32
   sides up". But on A4, `prism 10 12 1`, `prism 12 9 1`, `prism 24 1 60` and `box 1 99 1` are refused
   for thin tabs too. NOTES.md allows that, and the message is clear.
7. **Extreme prisms are hard to read, or slow.** The key of `prism 42 3 11 --seed 973692` has its
   letters on disks 1.5 mm wide, as README.md warns. A class of 40 on `prism 47 16 39 --paper a0`
   took three and a half minutes. That's 2 mm cells on 40 sheets of A0, so I don't count it as a bug.
