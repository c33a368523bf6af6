# Reviews

## 2027-01-09, of d469738

I found three bugs, all in whole books with wishes. In each, the program exits with 3 and says that
it ran out of room, where NOTES.md promises an answer. I saw no wrong card, swap, count or blame, and
no panic.

### Bugs, worst first
Each input is test/sixty-figures.dance with the changes shown, and the default options.

**1. No cards for a wished-for figure that has a certain couple lead it.** Add:

```
formation fives at the top
  5v *v *v *v *v *v *v *v
  5^ *^ *^ *^ *^ *^ *^ *^
figure Fives lead a circle
  beats 8
  from fives at the top
  A B C D E F G H => A B C D E F G H
  J K L M N P Q R => J K L M N P Q R
wishes
  include Fives lead a circle
  no repeats
```

- Right answer: cards within ten seconds. NOTES.md and the ticket for wishes (09f35e9) promise that
  "if thousands of dances grant them, however rare those are". At least 362,616 do, as
  `--positions 160000000` finds in 35 s. Narrowing the wishes with `at 41 Fives lead a circle` finds
  67,519 in 3 s.
- What it did: exit 3 and no card, after 5 s, with each of seeds 1 to 5. It does the same with the
  `include` alone. It also does with six wishes: the two above, `omit Hey for four, ends`,
  `meet 1M 2M`, `meet 5M 4M` and `meet 3W 4W`, which at least 74,493 dances grant.

**2. No cards for a double progression with `no repeats`.** Replace the finish, and add one wish:

```
finish
  3Mv 4Mv 5Mv 6Mv 7Mv 8Mv 1Mv 2Mv
  3W^ 4W^ 5W^ 6W^ 7W^ 8W^ 1W^ 2W^
wishes
  no repeats
```

- Right answer: cards within ten seconds, by the same promise. At least 5,691 dances grant the wish,
  as `--positions 160000000` finds in 35 s.
- What it did: exit 3 and no card, after 2.5 s, with each of seeds 1 to 5. With
  `at 57 Tops gallop to the bottom` as well, it prints cards.

**3. Wishes that need 68 beats of the music's 64 aren't found to be impossible.** Add these 17 wishes,
each for a figure of 4 beats:

```
wishes
  at 1 Half star, all
  at 5 Half star, all
  include Circle one place, all
  include First corners cross, all
  include Second corners cross, all
  include Change on the sides, all
  include Cross over, all
  include Half star, inside couples
  include Circle one place, inside couples
  include First corners cross, inside couples
  include Second corners cross, inside couples
  include Change on the sides, inside couples
  include Cross over, inside couples
  include Circle one place, tops
  include First corners cross, bottom half
  include Change on the sides, ends
  include Half star, tops
```

- Right answer: exit 1. NOTES.md says that wishes which contradict each other exit with 1, and allows
  3 only where they're impossible because of who stands where. These are too long, whoever stands
  where.
- What it did: exit 3 after 11 s, advising more `--positions` or another `--seed`. With
  `include Cross over, bottoms` in place of the first wish, it rightly exits with 1.

### For the owner to decide
README.md or NOTES.md names each of these, so they aren't bugs. I tried them, and they could hurt.
- **Two swaps from one card can break the idle limit, and the card doesn't warn.** With `music 8 8`,
  `idle 8` and the figures Both set (`A B => A B`) and He sets (`A - => A -`), the card that has Both
  set twice offers `Or: He sets` under each. Calling both leaves 1W standing for 16 beats.
- **A dance of your own gets no swaps.** The README's way to check one is to place each figure with
  `at`, and then `--swaps` lists nothing and doesn't say why. This follows from the open question in
  NOTES.md. The ticket for swaps doesn't mention wishes.
- **A slip in a formation silently loses dances.** In examples/three-couples.dance, changing
  `1v *v *v` to `1v 1v *v` gives "Found 49 dances." in place of 824, and no mistake is reported.
- **A `#` silently cuts a name short.** `figure Hey #2` is printed as "Hey", and the wish
  `omit Both set #2` omits Both set, though no figure has the name that was written.
- **A count that's cut short can be far too low.** test/sixty-figures.dance finds 6.6 billion dances,
  and 145 trillion once `omit Cast off, all` is added. It says only that "there may be others".

### What I tried
- 15,800 random small books, against a Python model of my own that tries every sequence, each at the
  default room and at a small one. They had 1 to 16 dancers, up to 140 figures, changing shapes, idle
  limits from 0 to 255, and wishes. The counts, blamed lines, ranking and every line of about 500,000
  cards agreed, swaps included.
- About 170 sets of six wishes that were taken from real cards of whole books. All gave cards within
  about 5 s, but for one that only 40 dances grant. Also 15 kinds of contradiction, figures that need
  one couple or one order of couples, and other finishes.
- A file cut off at every byte, 6,000 damaged files, CRLF, odd Unicode in names, a file given twice
  over, a link, the program's own output as input, a full or closed output, the options' limits, and
  one core against four. Nothing was wrong.
- Music of up to 65,535 beats, 100,000 cards, 64 wishes and slow/memory.py. The slowest run took 21 s,
  and the largest 917 MB.
- The uneven draw, when there are too many dances to count. Long figures took about 65% of the beats
  in place of 55%, which seems harmless.

## 2027-01-09, a second review, of cf1add3

The code is the same as in the review above, so its three bugs are still open. I found four more
inputs that exit with 3 where NOTES.md promises an answer. They break the same two promises as those
bugs, but in other ways, so try them after any fix. I saw no wrong card, exact count or exit 1, and
no panic.

### Bugs, worst first
The options are the defaults, and the numbers go on from the review above. Bugs 4, 6 and 7 add the
lines shown to test/sixty-figures.dance, whose own figures all have 4, 8 or 16 beats.

**4. No cards for `include` with `no repeats`, though millions of dances grant them.**

```
figure Quick change
  beats 2
  A B C D E F G H => A B C E D F G H
  J K L M N P Q R => J K L N M P Q R
figure Long swing
  beats 14
  A B C D E F G H => A B C D E F G H
  J K L M N P Q R => J K L M N P Q R
wishes
  include Quick change
  no repeats
```

- Right answer: cards within ten seconds, which NOTES.md promises "if thousands of dances grant
  them". At least 8,908,559 do. The program finds those in 4 s once `include Long swing` is added,
  which changes nothing, since no other figure could fill Quick change's phrase. I danced 2,000 of
  them to check.
- What it did: exit 3 and no card, after 4 s, with each of seeds 1 to 5. With a Long swing of 10
  beats, it does so with seeds 1, 2 and 5.

**5. No cards for six mixed wishes in an ordinary whole book.** The book is
`book(8, 100, 32, 2, 173)` of test/books.py, with `music 8 8 8 8 8 8 8 8`. It has the usual finish,
figures of 4, 8 and 16 beats, and no formation that names a couple. Add:

```
wishes
  no repeats
  include Circle left one place, all but the bottom four, in 4 from facing across
  at 1 Neighbors cross, inside couples, in 4 from facing across
  omit Circle left one place, all but the top four, in 4 from proper lines
  meet 7W 1W
  meet 3M 1W
```

- Right answer: cards within ten seconds, by the same promise. At least 156,814 dances grant the
  wishes, as `--positions 80000000` finds in 6 s. I danced 2,000 of those too.
- What it did: exit 3 and no card, after 5 s, with the default seed and with seed 3. Seeds 2 and 4
  find only 6 dances.

**6. Two figures that need the same lead-in aren't found to clash with `no repeats`.**

```
figure Turn to your neighbor
  beats 4
  Av Bv Cv Dv Ev Fv Gv Hv => A> B< C> D< E> F< G> H<
  J^ K^ L^ M^ N^ P^ Q^ R^ => J> K< L> M< N> P< Q> R<
figure Swing your neighbor
  beats 8
  A> B< C> D< E> F< G> H< => Av Bv Cv Dv Ev Fv Gv Hv
  J> K< L> M< N> P< Q> R< => J^ K^ L^ M^ N^ P^ Q^ R^
figure Gypsy your neighbor
  beats 8
  A> B< C> D< E> F< G> H< => Av Bv Cv Dv Ev Fv Gv Hv
  J> K< L> M< N> P< Q> R< => J^ K^ L^ M^ N^ P^ Q^ R^
wishes
  include Swing your neighbor
  include Gypsy your neighbor
  no repeats
```

- Right answer: exit 1, blaming `no repeats`. Only the first figure turns anyone to a neighbor, and
  each of the others turns them back, so it would have to be danced twice. That holds whoever stands
  where, so NOTES.md doesn't allow 3. The first two wishes alone give cards.
- What it did: exit 3 after 4 s, with each of seeds 1 to 5, advising more `--positions`. Ten times as
  many give the same after 45 s.

**7. A figure that only fills a phrase if it's repeated isn't found to clash with `no repeats`.**

```
figure Balance
  beats 2
  A B C D E F G H => A B C D E F G H
  J K L M N P Q R => J K L M N P Q R
wishes
  include Balance
  no repeats
```

- Right answer: exit 1, blaming `no repeats`. Danced once, Balance leaves 14 beats of its phrase,
  which figures of 4, 8 and 16 can't fill, whoever stands where. The `include` alone gives cards.
- What it did: exit 3 after 4 s, with each of seeds 1 to 5, and after 55 s with ten times the
  positions. With `at 1 Balance` in place of the `include`, it rightly exits with 1.

### For the owner to decide
NOTES.md names both of these, and the ticket for wishes accepts them, so they aren't bugs.
- **Dancing a card twice through can break the idle limit, and the card doesn't warn.** The tenth
  card of test/sixty-figures.dance with `-n 10` then leaves someone standing for 28 beats, and the
  seventh for 20. The limit is 16.
- **"Very long music" begins at about 200 beats for a whole book.** With no wishes and 13 phrases of
  16, test/sixty-figures.dance exits with 3 for one seed in five. With 16 phrases, which is four
  times through a tune, it does so for four in five, after well under a second.

### What I tried
- 595 random books of middling size, with 6 to 16 dancers, up to 130 figures, up to three shapes,
  formations that name couples and roles, and sometimes wishes. Each ran at three sizes of room. A
  plain count of my own could finish 395 of them, and 82 of those had dances and over 50,000
  positions. Every exact count agreed, and none that was cut short was too high. I danced all of
  their 236,000 cards.
- 180 random whole books with six wishes each, and with other phrases, other idle limits and figures
  of 1 to 16 beats. 30 exited with 3. With five times the room, four of those had over 150,000
  dances, and one had 358 million. Bug 5 is one of the four.
- 260 more runs of six wishes on the tests' own large books, as they are, with a looser idle limit,
  or with added figures of 1 and 2 beats. All gave cards within about 7 s.
- `include` with `no repeats`, for each figure of two of those books. Some exit with 3, but in the
  five that I tried with ten times the room, at most 3 dances were found.
- Dances placed figure by figure in seven whole books, and the same with one figure wrong. Each was
  counted in full, or had a wish blamed, within a second. With up to 43 wishes and a clash at the
  end, the answer took up to 13 s.
- The three-couple example with all 15 meetings and every figure wished for, and up to 192 beats. It
  was always counted in full.
- Memory for books whose positions are kept whole, which was at most 859 MB. Wishes that fill the
  room gave the same cards on one, two and four cores.
- A named pipe that's written slowly, a folder, odd file names, UTF-16, tabs, non-breaking spaces,
  old Mac line ends, and odd spellings of the options. Each was read rightly or refused with 2.
