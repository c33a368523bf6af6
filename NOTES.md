# Notes

## Open questions about the spec
- **Is the idle limit on one wait, or on all of a dancer's waits added up?** It's taken to be on one
  unbroken wait, which may run over several figures and phrases. A card shows both numbers.
- **Does a wait carry over when the dance is repeated?** The spec speaks only of an opening and a
  finish, so a dance is one time through the music. Someone who stands at its end, and again as the
  next time through begins, has two waits. This matters to a caller who repeats her dances: of the
  824 that are offered for examples/three-couples.dance, whose limit is 16, 101 would then leave
  someone standing for 24 or 32 beats. The alternative is to refuse those, or to warn on the card.
- **May a figure run over the end of a phrase?** "The beats fill each phrase exactly" is taken to
  mean that it may not. For a figure of 32 beats, give the music a phrase of 32.
- **Should the search use all of its room before it's cut short?** Each beat gets a share of what's
  left, so one crowded beat cuts it short. The book 4-couples-65-figures-idle-8 from test/books.py
  needs 6.3 million positions, but with the default 16 million a fifth of its dances are missed. The
  alternative is to try first with no shares, which is slower for a book that doesn't fit, and
  changes the cards that a seed gives for one that does.
- **Does a large set need long music?** With eight couples, a whole book and 256 beats or more, the
  two halves of the search often fail to meet, and it exits with 3. 100 million positions were
  enough at 256 beats, but not at 512. The alternative is a second search that looks for a few
  dances without counting.

## Rules that must always hold
1. Every figure starts from a formation it allows.
2. The beats fill each musical phrase exactly.
3. Replaying a card dancer by dancer gives the requested finishing places.
4. No offered dance leaves someone idle longer than the caller's limit.
5. Nobody is sent to a spot where someone else is standing.
6. A card's diagrams, meetings and waits are what would happen on the floor.
7. If a dance fits, I'm offered one, or else I'm told that the search was cut short.

## Other rules
- A dancer is idle only where a figure draws them as `-`, and then for all of its beats. One who has
  a label is dancing, even if they end where they began. For a figure that someone joins halfway,
  write two figures.
- A figure may be used any number of times, even twice running. Repeats only rank a dance lower.
- Two dances differ if their figures do, even if everyone moves the same way. So no two figures may
  have the same name.
- If the set is in several of a figure's formations at once, the card names the first that's listed.
- A figure that by itself leaves someone idle for longer than the limit is never used.
- If the search ran out of room, its count is only of the dances that it found, and the draw is from
  those. It may run out before it has used all of `--positions`, since each beat gets a share.
- If there are more dances than can be counted, the draw is uneven: it picks long figures more often
  than a fair one would.
- A formation that nobody could stand in, such as one that names 1M twice, isn't reported as a
  mistake. No figure ever starts from it.
- A `#` begins a comment anywhere on a line, so a name can't have one.
- The first mistake that's found in a file is reported, with its line, and nothing is searched.
