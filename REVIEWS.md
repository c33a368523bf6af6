# Reviews

## 2027-01-09, of d469738

I found three bugs, all in whole books with wishes. In each, the program exits with 3 and says that
it ran out of room, where NOTES.md promises an answer. I saw no wrong card, swap, count or blame, and
no panic.

### Bugs, worst first
Each input is test/sixty-figures.dance with the changes shown, and the default options.

**1. No cards for a wished-for figure that has a certain couple lead it.** Add:

```
formation fives at the top
  5v *v *v *v *v *v *v *v
  5^ *^ *^ *^ *^ *^ *^ *^
figure Fives lead a circle
  beats 8
  from fives at the top
  A B C D E F G H => A B C D E F G H
  J K L M N P Q R => J K L M N P Q R
wishes
  include Fives lead a circle
  no repeats
```

- Right answer: cards within ten seconds. NOTES.md and the ticket for wishes (09f35e9) promise that
  "if thousands of dances grant them, however rare those are". At least 362,616 do, as
  `--positions 160000000` finds in 35 s. Narrowing the wishes with `at 41 Fives lead a circle` finds
  67,519 in 3 s.
- What it did: exit 3 and no card, after 5 s, with each of seeds 1 to 5. It does the same with the
  `include` alone. It also does with six wishes: the two above, `omit Hey for four, ends`,
  `meet 1M 2M`, `meet 5M 4M` and `meet 3W 4W`, which at least 74,493 dances grant.

**2. No cards for a double progression with `no repeats`.** Replace the finish, and add one wish:

```
finish
  3Mv 4Mv 5Mv 6Mv 7Mv 8Mv 1Mv 2Mv
  3W^ 4W^ 5W^ 6W^ 7W^ 8W^ 1W^ 2W^
wishes
  no repeats
```

- Right answer: cards within ten seconds, by the same promise. At least 5,691 dances grant the wish,
  as `--positions 160000000` finds in 35 s.
- What it did: exit 3 and no card, after 2.5 s, with each of seeds 1 to 5. With
  `at 57 Tops gallop to the bottom` as well, it prints cards.

**3. Wishes that need 68 beats of the music's 64 aren't found to be impossible.** Add these 17 wishes,
each for a figure of 4 beats:

```
wishes
  at 1 Half star, all
  at 5 Half star, all
  include Circle one place, all
  include First corners cross, all
  include Second corners cross, all
  include Change on the sides, all
  include Cross over, all
  include Half star, inside couples
  include Circle one place, inside couples
  include First corners cross, inside couples
  include Second corners cross, inside couples
  include Change on the sides, inside couples
  include Cross over, inside couples
  include Circle one place, tops
  include First corners cross, bottom half
  include Change on the sides, ends
  include Half star, tops
```

- Right answer: exit 1. NOTES.md says that wishes which contradict each other exit with 1, and allows
  3 only where they're impossible because of who stands where. These are too long, whoever stands
  where.
- What it did: exit 3 after 11 s, advising more `--positions` or another `--seed`. With
  `include Cross over, bottoms` in place of the first wish, it rightly exits with 1.

### For the owner to decide
README.md or NOTES.md names each of these, so they aren't bugs. I tried them, and they could hurt.
- **Two swaps from one card can break the idle limit, and the card doesn't warn.** With `music 8 8`,
  `idle 8` and the figures Both set (`A B => A B`) and He sets (`A - => A -`), the card that has Both
  set twice offers `Or: He sets` under each. Calling both leaves 1W standing for 16 beats.
- **A dance of your own gets no swaps.** The README's way to check one is to place each figure with
  `at`, and then `--swaps` lists nothing and doesn't say why. This follows from the open question in
  NOTES.md. The ticket for swaps doesn't mention wishes.
- **A slip in a formation silently loses dances.** In examples/three-couples.dance, changing
  `1v *v *v` to `1v 1v *v` gives "Found 49 dances." in place of 824, and no mistake is reported.
- **A `#` silently cuts a name short.** `figure Hey #2` is printed as "Hey", and the wish
  `omit Both set #2` omits Both set, though no figure has the name that was written.
- **A count that's cut short can be far too low.** test/sixty-figures.dance finds 6.6 billion dances,
  and 145 trillion once `omit Cast off, all` is added. It says only that "there may be others".

### What I tried
- 15,800 random small books, against a Python model of my own that tries every sequence, each at the
  default room and at a small one. They had 1 to 16 dancers, up to 140 figures, changing shapes, idle
  limits from 0 to 255, and wishes. The counts, blamed lines, ranking and every line of about 500,000
  cards agreed, swaps included.
- About 170 sets of six wishes that were taken from real cards of whole books. All gave cards within
  about 5 s, but for one that only 40 dances grant. Also 15 kinds of contradiction, figures that need
  one couple or one order of couples, and other finishes.
- A file cut off at every byte, 6,000 damaged files, CRLF, odd Unicode in names, a file given twice
  over, a link, the program's own output as input, a full or closed output, the options' limits, and
  one core against four. Nothing was wrong.
- Music of up to 65,535 beats, 100,000 cards, 64 wishes and slow/memory.py. The slowest run took 21 s,
  and the largest 917 MB.
- The uneven draw, when there are too many dances to count. Long figures took about 65% of the beats
  in place of 55%, which seems harmless.
