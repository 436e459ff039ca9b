# Reviews

## 2027-01-08, at f665e6f, after kept seeds were added
**No bug found.**

### What I tried
- 6,000 random solids, on every paper, with up to 58 sides and down to 2 mm cells. Each was made, or
  refused with a reason. None panicked, and the slowest took 6 s.
- 1,500 smaller ones, whose SVG I folded in three dimensions with a script of my own. Each closed,
  with one tab on each seam and no overlap. Walls met at the seams, and left no loop and no cell shut
  off. The key's snake went over every face and through no wall, and its letters matched.
- 300 small classes with kept and dealt seeds, some wrapping past the largest seed. The seeds, and
  the 31 refusals, were those that I got by turning the folded solids. Each page was a single run's,
  apart from its heading and name.
- Odd seeds (signs, other alphabets' digits, leading zeros, one too large, two on a line), odd line
  endings and file names, and UTF-16. I looked at pages in Chromium, with Hebrew, Arabic, Vietnamese,
  emoji and markup in the names. There were no fonts to judge Chinese, Thai or Indian scripts by.
- A list from a pipe, through a link, cut short, and made from the program's own output. Two class
  runs at once, 40 times, and 120 runs under a timer that killed them. No sheet was left without its key.
- 40 children on the largest cube, which took 26 s.

### For the owner to decide
None of these breaks a rule, but each could hurt a user. The worst comes first.

1. **A mistyped seed silently gives a new maze.** `Ben: Seed 500`, `Ben:seed 500` and `Ben seed 500`
   are all names, as the ticket says. Second on a list, with `box 6 6 6 --seed 1`, Ben is dealt seed 2,
   so his new key doesn't fit his old sheet. Should such a line get a warning?
2. **So can a forgotten `--paper`.** With `prism 6 4 6`, `Ben: seed 500` has a route of 64 cells on
   A4, and of 65 on letter. README.md says to use the same paper, but many solids, such as
   `box 6 6 6`, gave the same lengths on A4, letter and A3, so a user may learn not to bother.
3. **Children from two runs often can't all keep their mazes on a small solid.** Make 12 with
   `box 4 4 4 --seed 1` and 12 with `--seed 101`, and copy all 24 seeds into one list. It's refused,
   since seeds 4 and 103 are alike, though both sheets are already printed. That happened to 28 of 30
   such pairs of runs on `box 3 3 3`, 17 on `box 4 4 4`, and none on `box 6 6 6`. This is the first
   open question in NOTES.md. Should it only be a warning?
4. **A latecomer's seed can take another child's maze.** With `box 6 6 6 --seed 1`, Ada alone gets
   seed 1. Add `Ben: seed 1`, and she gets 2, and her old key is replaced with no warning. This is the
   second open question.
5. **Two lists with one file name replace each other's sets.** `c.txt` and `x/c.txt` save the same
   two files, given the same solid, paper, `--seed` and folder. The class ticket chose those names.
6. **More solids are refused than README.md's Limits suggests.** It says "some flat ones from 32
   sides up". But on A4, `prism 10 12 1`, `prism 12 9 1`, `prism 24 1 60` and `box 1 99 1` are refused
   for thin tabs too. NOTES.md allows that, and the message is clear.
7. **Extreme prisms are hard to read, or slow.** The key of `prism 42 3 11 --seed 973692` has its
   letters on disks 1.5 mm wide, as README.md warns. A class of 40 on `prism 47 16 39 --paper a0`
   took three and a half minutes. That's 2 mm cells on 40 sheets of A0, so I don't count it as a bug.

## 2027-01-08, at c7a7088, looking where the review above didn't
**One minor bug found.** No maze or answer was wrong.

### Bug: a key's letters get far smaller than README.md's Limits says
- **Input:** `prism 12 8 8 --seed 421`, on A4.
- **The right answer:** disks of about 3 mm or more. README.md gives that as the limit for 8 to 12
  sides, and only warns of 1 to 2.5 mm for over 20 sides. The owner asked for those limits to be
  given there, and a teacher would choose a solid by them.
- **What it did:** every disk is 1.8 mm wide, with a letter in 1.3 mm type, which is under 4 points.
  The run says nothing of it. That's 2 of this solid's first 1,500 seeds. In a class it can fall to
  one child: with `--seed 420`, the first key has 5.6 mm disks, and the second has these.
- **Also:** README.md gives no limit for 13 to 20 sides. `prism 18 7 8 --seed 1595` has disks of
  1.2 mm, and still only 1.8 mm on A3. Of 5,718 wide prisms in that range, 48 were under 2.5 mm.

### What I tried
- The size of the letters on about 50,000 keys. No box or prism of up to 7 sides had small ones, and
  none was under 1 mm. On 3,600 more prisms, many of them crowded, no pointer touched another
  letter's disk or pointer, and the walls' ink left every passage at least 0.68 mm wide.
- 2,000 recipes against builds of earlier commits, since a kept seed comes from an old sheet. The
  walls are the same as at 764dd29, and all the output is the same as before `--class`. 500 lists
  with no `: seed` gave the same answers and pages as before seeds could be kept.
- The scale inside Chromium's PDFs, for single pages and for 40 children, on all seven papers. It's
  true to 0.04%, with no page missing or added.
- How much of a child's name the walls, snake and apple hide, by counting pixels on 2,880 sheets. At
  least 62% of every name showed. The number on its own line fared worse, with 35% at the least.
- 1,000 boxes with their sides in every order, and 600 prisms on A4 to A0. Neither the order nor
  larger paper ever caused a refusal. 240 prisms of 55 to 80 sides were all refused on A0.
- An error injected into each sync, rename, removal and lock of a class's save, a limit on file
  size, saved files that are links, very long and non-UTF-8 file names, and odd command lines. No
  sheet was left without its key.

### For the owner to decide
None of these breaks a rule. The worst comes first.

1. **A line that only looks blank is a child.** Put a no-break space, as pasted from a web page, on
   a line between Ada and Ben. With `box 6 6 6 --seed 1`, a nameless child gets seed 2, and Ben
   moves to 3. So does a zero-width space, or a second list's byte order mark, on a line by itself.
   Likewise, `Ben: seed 500` with a no-break space or two spaces after the colon is read as a name,
   and Ben silently gets a new maze. Should other kinds of space be ignored, or refused?
2. **A class's failed save doesn't say that the old sheets are gone.** NOTES.md says that they're
   removed first. If the keys then can't be saved, the message only names the keys' file. The
   sheets' file also comes back with default permissions: after `chmod 600` on both files and
   another run, the keys are still private, but anyone can read the names in the sheets.
3. **A long name can be half the size that NOTES.md suggests.** It says about 3 mm on an end of one
   cell. On `prism 7 1 2 --seed 910`, `Marie-Thérèse Núñez-Ångströmen` is in pale type of 1.5 mm.
