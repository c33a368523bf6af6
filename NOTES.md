# Notes

## Rules that must always hold
1. Every figure starts from a formation it allows.
2. The beats fill each musical phrase exactly.
3. Replaying a card dancer by dancer gives the requested finishing places.
4. No offered dance leaves someone idle longer than the caller's limit.
5. Nobody is sent to a spot where someone else is standing.
6. A card's diagrams, meetings and waits are what would happen on the floor.
7. Every card that I'm offered grants every one of my wishes.
8. If a dance fits and grants my wishes, I'm offered one, or else I'm told that the search was cut
   short.
9. A wish is only blamed if some dance grants all those above it, and none grants it as well.
10. A swap takes the same beats as the figure that it stands in for, and leaves the set just as that
    figure does. With any one swap called, the dance still keeps rules 1 to 5 and grants my wishes.
    Asking for swaps only adds the `Or` lines, to the same count and cards in the same order.
11. A formation is refused for who stands in it only if my dancers can't fill it, and then it always
    is.

## Other rules
- The idle limit is on one unbroken wait, which may run over several figures and phrases, but
  doesn't carry over when a dance is repeated. A figure that by itself breaks it is never used.
- A dancer is idle only where a figure draws them as `-`, and then for all of its beats. One who has
  a label is dancing, even if they end where they began. For a figure that someone joins halfway,
  write two figures.
- No figure crosses a phrase's end. For a figure of 32 beats, give the music a phrase of 32.
- Without the wish `no repeats`, a figure may be used any number of times, even twice running.
- Two dances differ if their figures do, even if everyone moves the same way.
- A search that runs out of room counts and draws only the dances that it found. Each beat gets a
  share of `--positions`, so it may run out before it has used them all, and in very long music
  before it finds any dance. With wishes, books like the three-couple example never run out, and nor
  does a dance that's placed figure by figure, in any book.
- In the sixty-figure book, with the default room and each of the seeds 1 to 5, these give cards
  within ten seconds: a figure that the fives lead, with or without `no repeats`; a double
  progression with `no repeats`; and a figure of 2 beats with `no repeats`, where one of 14 fills
  its phrase.
- Wishes that contradict each other, or a figure that's placed over a phrase's end, aren't mistakes
  in the file. They exit with 1, unless the book is too large to tell. Even in a whole book, two
  wished-for figures are found to clash with `no repeats` if they have only one lead-in between
  them, whoever stands where. Three that share two lead-ins may exit with 3.
- With wishes, a seed need only give the same cards within one version of the program.
- `meet 1M 3W` and `meet 3W 1M` are the same wish.
- A wish that's given twice counts twice toward the 64, so the 65th line of `wishes` is a mistake
  whatever it says.
- If there are more dances than can be counted, the draw is uneven: it picks long figures more often
  than a fair one would.
- A `#` begins a comment anywhere on a line, so a name can't have one.
- The first mistake that's found in a file is reported, with its line, and nothing is searched.
