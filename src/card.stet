// A card is a dance that has been replayed dancer by dancer, and found to keep the rules. Only a
// card can be printed, and the replay shares no code with the search, so a slip there can't reach
// the caller as a bad dance.
import ./book { Book, DancerId, Figure, Formation, Wish }
import ./floor { Spot, Stance }
import ./rules

// One dancer's way through a dance. Item n of each list is how things are after n figures.
pub data Track { stances: List<Stance>, waits: List<Int> }

pub type Card {
  pub readonly book: Frozen<Book>,
  pub readonly dance: List<Frozen<Figure>>,
  pub readonly tracks: List<Track>,
}
  claim are_tracks(@tracks, @book.value, @dance)
  claim rules.starts_each_figure_as_allowed(@book.value, @dance)
  claim rules.fills_each_phrase(@book.value, @dance)
  claim rules.ends_in(@book.value, @dance, @book.finish)
  claim rules.keeps_idle_limit(@book.value, @dance)
  claim rules.keeps_dancers_apart(@book.value, @dance)

pub type BrokenRule = phrasing | formation | finish | idle_limit | collision

spec fn is_track(track: Track, opening: Stance, dance: [Frozen<Figure>]) -> Bool {
  track.stances.size == dance.size + 1
    and track.waits.size == dance.size + 1
    and every n in 0..dance.size + 1 {
      track.stances[n] == rules.stance_after(opening, dance[..n])
        and track.waits[n] == rules.wait_after(opening, dance[..n])
    }
}

spec fn are_tracks(tracks: [Track], book: Book, dance: [Frozen<Figure>]) -> Bool {
  tracks.size == book.dancers.size
    and every id in 0..tracks.size { is_track(tracks[id], book.dancers[id].opening, dance) }
}

pub fn Card.replay(book: Frozen<Book>, dance: [Frozen<Figure>]) -> Card {
  claim if succeeds { result.book == book and result.dance == dance }

  // A dance is refused only if it breaks a rule.
  claim if fails {
    not (rules.starts_each_figure_as_allowed(book.value, dance)
      and rules.fills_each_phrase(book.value, dance)
      and rules.ends_in(book.value, dance, book.finish)
      and rules.keeps_idle_limit(book.value, dance)
      and rules.keeps_dancers_apart(book.value, dance))
  }

  if not fits_music(book.value, dance) { fail BrokenRule.phrasing }
  tracks = book.dancers.map(dancer => follow(dancer.opening, dance))
  for n, figure in dance {
    if not figure.formations.any(formation => stand_in(tracks, n, formation)) {
      fail BrokenRule.formation
    }
  }

  if not stand_in(tracks, dance.size, book.finish) { fail BrokenRule.finish }
  if book.idle_limit is some(limit) and tracks.any(track => track.waits.any(wait => wait > limit)) {
    fail BrokenRule.idle_limit
  }

  if have_collision(tracks, dance.size) { fail BrokenRule.collision }
  Card { book, dance, tracks }
}

pub fn Card.grants(self, wish: Wish) -> Bool {
  claim result == rules.grants(@book.value, @dance, wish)

  match wish {
    :include(name) => @dance.any(figure => figure.name == name)
    :omit(name) => @dance.all(figure => figure.name != name)
    :at(beat, name) => begins_on(@dance, name, beat)
    :meet(a, b) => @acquaintances().get(a) is some(met) and met.has(b)
    :no_repeats => has_different_figures(@dance)
  }
}

fn begins_on(dance: [Frozen<Figure>], name: Str, beat: Int) -> Bool {
  claim result == any n, figure in dance {
    figure.name == name and rules.beats_of(dance[..n]) + 1 == beat
  }

  var danced = 0
  for figure in dance {
    if figure.name == name and danced + 1 == beat { return true }
    danced += figure.beats
  }

  false
}

fn has_different_figures(dance: [Frozen<Figure>]) -> Bool {
  claim result == every n in 0..dance.size {
    every earlier in 0..n { dance[earlier].name != dance[n].name }
  }

  var names = Set<Text>()
  for figure in dance {
    if not names.add(figure.name) { return false }
  }

  true
}

// Returns whether the dancers are in this formation after n figures.
pub fn Card.is_in(self, n: Size, formation: Formation) -> Bool {
  require n <= @dance.size
  claim result == rules.ends_in(@book.value, @dance[..n], formation)

  stand_in(@tracks, n, formation)
}

// Returns the first of its formations that the dancers are in as figure n begins.
pub fn Card.formation_before(self, n: Size) -> read Formation {
  require n < @dance.size
  claim any i, formation in @dance[n].formations {
    result == formation
      and rules.ends_in(@book.value, @dance[..n], formation)
      and every earlier in @dance[n].formations[..i] {
        not rules.ends_in(@book.value, @dance[..n], earlier)
      }
  }

  @dance[n].formations.first_where(formation => stand_in(@tracks, n, formation))
    else panic("a card's figures start from formations that they allow")
}

// Returns the groups of dancers who meet in figure n.
pub fn Card.meetings(self, n: Size) -> List<List<DancerId>> {
  require n < @dance.size
  claim result.size == @dance[n].meetings.size and every i, spots in @dance[n].meetings {
    result[i].size == spots.size and every k, spot in spots {
      rules.stands_on(@book.value, @dance[..n], result[i][k], spot)
    }
  }

  @dance[n].meetings.map(spots => {
    spots.map(
      spot => @dancer_on(n, spot) else panic("a figure starts with someone on each of its spots")
    )
  })
}

// Returns who is on this spot after n figures.
pub fn Card.dancer_on(self, n: Size, spot: Spot) -> DancerId? {
  require n <= @dance.size
  claim every id in 0..@book.dancers.size {
    (result is some(found) and found == id) == rules.stands_on(@book.value, @dance[..n], id, spot)
  }

  claim if result is some(id) { id < @book.dancers.size }

  DancerId(try @tracks.find_where(track => track.stances[n].spot == spot))
}

// Returns the dancers whom each one meets, in the order that they first do.
pub fn Card.acquaintances(self) -> List<List<DancerId>> {
  claim result.size == @book.dancers.size
  claim every id, met in result {
    every other: DancerId {
      met.has(other) == any n in 0..@dance.size { rules.meet_in(@book.value, @dance, n, id, other) }
    }
  }

  // Nobody is listed twice, which would also count twice when the cards are ranked.
  claim every met in result { has_no_repeats(met) }

  var met = @tracks.map(_ => List<DancerId>())
  for n in 0..@dance.size {
    invariant every id in 0..met.size {
      every other: DancerId {
        met[id].has(other) == any m in 0..n { rules.meet_in(@book.value, @dance, m, id, other) }
      }
    }

    groups = @meetings(n)
    prove every id in 0..met.size {
      every other: DancerId {
        are_together(groups, id, other) == rules.meet_in(@book.value, @dance, n, id, other)
      }
    } by {
      together_is_meeting(self, n, groups, id, other)
    }

    introduce(edit met, groups)
  }

  met
}

spec fn has_no_repeats(ids: [DancerId]) -> Bool {
  every j in 0..ids.size {
    every i in 0..j { ids[i] != ids[j] }
  }
}

spec fn are_together(groups: [List<DancerId>], a: Int, b: Int) -> Bool {
  a != b and any group in groups { group.any(id => id == a) and group.any(id => id == b) }
}

proof fn together_is_meeting(card: Card, n: Size, groups: [List<DancerId>], a: Int, b: Int) {
  require n < card.dance.size
  require groups.size == card.dance[n].meetings.size and every i, spots in card.dance[n].meetings {
    groups[i].size == spots.size and every k, spot in spots {
      rules.stands_on(card.book.value, card.dance[..n], groups[i][k], spot)
    }
  }

  claim are_together(groups, a, b) == rules.meet_in(card.book.value, card.dance, n, a, b)
}

// Adds to each dancer's list the others who are in a group with them.
fn introduce(edit met: List<List<DancerId>>, groups: [List<DancerId>]) {
  claim met.size == (old met).size
  claim every id in 0..met.size {
    every other: DancerId {
      met[id].has(other) == ((old met)[id].has(other) or are_together(groups, id, other))
    }
  }

  claim every id in 0..met.size {
    if has_no_repeats((old met)[id]) { has_no_repeats(met[id]) }
  }

  for i, group in groups {
    invariant every a in 0..met.size {
      every b: DancerId {
        met[a].has(b) == ((old met)[a].has(b) or are_together(groups[..i], a, b))
      }
    }

    spec before = met
    for k, id in group {
      invariant every a in 0..met.size {
        every b: DancerId {
          met[a].has(b)
            == (before[a].has(b) or (a != b and group[..k].any(own => own == a) and group.has(b)))
        }
      }

      add_others(edit met[id], id, group)
    }
  }
}

fn add_others(edit met: List<DancerId>, id: DancerId, group: [DancerId]) {
  claim every other: DancerId {
    met.has(other) == ((old met).has(other) or (other != id and group.has(other)))
  }

  claim if has_no_repeats(old met) { has_no_repeats(met) }

  for other in group {
    if other != id { met.push_unique(other) }
  }
}

pub fn Card.longest_wait(self, id: DancerId) -> Int {
  require id < @tracks.size
  claim every n in 0..@dance.size + 1 {
    rules.wait_after(@book.dancers[id].opening, @dance[..n]) <= result
  }

  claim any n in 0..@dance.size + 1 {
    rules.wait_after(@book.dancers[id].opening, @dance[..n]) == result
  }

  // The wait that's printed is never over the limit either.
  claim if @book.idle_limit is some(limit) { result <= limit }

  @tracks[id].waits.max() else panic("a track begins at the opening")
}

// Adds up all of a dancer's waits.
pub fn Card.idle_beats(self, id: DancerId) -> Int {
  require id < @tracks.size
  claim result == rules.idle_beats_after(@book.dancers[id].opening, @dance)

  var total = 0
  for n, figure in @dance {
    if @tracks[id].waits[n + 1] > 0 { total += figure.beats }
  }

  total
}

fn follow(opening: Stance, dance: [Frozen<Figure>]) -> Track {
  claim is_track(result, opening, dance)

  var stances: List<Stance> = [opening], waits: List<Int> = [0]
  for n, figure in dance {
    stance = stances[n]
    if figure.parts.first_where(part => part.from == stance.spot) is some(part) {
      stances.push(Stance { spot: part.to, facing: part.turns_to else stance.facing })
      waits.push(0)
    } else {
      stances.push(stance)
      waits.push(waits[n] + figure.beats)
    }
  }

  Track { stances, waits }
}

fn fits_music(book: Book, dance: [Frozen<Figure>]) -> Bool {
  claim result == rules.fills_each_phrase(book, dance)

  var danced = 0, played = 0, n = 0
  for p, phrase in book.phrases {
    invariant 0 <= n <= dance.size and danced == rules.beats_of(dance[..n])
    invariant played == book.phrases[..p].sum() and danced == played
    invariant every q in 0..p {
      any m in 0..dance.size + 1 { rules.beats_of(dance[..m]) == book.phrases[..q].sum() }
    }

    played += phrase
    while danced < played and n < dance.size {
      invariant 0 <= n <= dance.size and danced == rules.beats_of(dance[..n])
      invariant every m in 0..n { rules.beats_of(dance[..m]) < played }

      danced += dance[n].beats
      n += 1
    }

    if danced != played { return false }
  }

  n == dance.size
}

// Returns whether the dancers are in this formation after n figures.
fn stand_in(tracks: [Track], n: Size, formation: Formation) -> Bool {
  for id, track in tracks {
    stance = track.stances[n]
    has_place = formation.places.any(place => {
      place.spot == stance.spot
        and place.facings.has(stance.facing)
        and place.dancers.any(allowed => allowed == id)
    })

    if not has_place { return false }
  }

  true
}

fn have_collision(tracks: [Track], figure_count: Size) -> Bool {
  require every track in tracks { track.stances.size == figure_count + 1 }
  claim result != every n in 0..figure_count + 1 {
    every a in 0..tracks.size {
      every b in 0..a { tracks[a].stances[n].spot != tracks[b].stances[n].spot }
    }
  }

  for n in 0..figure_count + 1 {
    for a in 0..tracks.size {
      for b in 0..a {
        if tracks[a].stances[n].spot == tracks[b].stances[n].spot { return true }
      }
    }
  }

  false
}
