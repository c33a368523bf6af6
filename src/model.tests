// The plain version of the search, written from the rules with no vectors, and random books to
// compare the two on.
import random { Rng }
import ./book {
  Beats, Book, Dancer, DancerId, Figure, Formation, IdleLimit, Part, Place, Wish, Wished,
}
import ./floor { Facing, Floor, Spot, Stance }

// These are short enough for every sequence of figures to be tried.
const musics: List<List<Beats>> = [[1], [3], [4], [5], [2, 2], [3, 3], [4, 2], [1, 3, 2], [2, 2, 2]]

// Each list has an item for each dancer.
pub data Scene { stances: List<Stance>, waits: List<Int> }

pub fn Scene.opening(book: Book) -> Scene {
  Scene { stances: book.dancers.map(dancer => dancer.opening), waits: book.dancers.map(_ => 0) }
}

pub fn Scene.is_in(self, formation: Formation) -> Bool {
  formation.places.all(place => {
    place.dancers.any(
      id => @stances[id].spot == place.spot and place.facings.has(@stances[id].facing)
    )
  })
}

pub fn Scene.after(self, figure: Figure, idle_limit: Int?) -> Scene? {
  if not figure.formations.any(formation => @is_in(formation)) { return none }
  var next = Scene { stances: @stances, waits: @waits.map(wait => wait + figure.beats) }
  for part in figure.parts {
    id = @stances.find_where(stance => stance.spot == part.from) else panic("nobody has this part")
    next.stances[id] = Stance { spot: part.to, facing: part.turns_to else @stances[id].facing }
    next.waits[id] = 0
  }

  if idle_limit is some(limit) and next.waits.any(wait => wait > limit) { return none }
  next
}

// The book has a few figures of 1 to 3 beats, between one or two shapes. Its finish is where a
// random walk ends up, so that there's often a dance.
pub fn random_book(seed: Int) -> Book {
  var rng = random.new(seed)
  size = [1, 2, 3, 4, 4, 6, 9, 15, 16, 16][rng.below(10)]
  floor = Floor { rows: 2, columns: size / 2 + 2 }
  spots = List.filled_by(floor.rows * floor.columns, spot => Spot(spot))
  shapes = List.filled_by(1 + rng.below(2), _ => rng.sample(spots, size).sorted())
  dancers = List.filled_by(size, id => Dancer {
    name: "{id / 2 + 1}{["M", "W"][id % 2]}",
    opening: Stance { spot: shapes[0][id], facing: random_facing(edit rng) },
  })

  var made = Book {
    floor,
    dancers,
    finish: Formation { name: "finish", places: [] },
    phrases: musics[rng.below(musics.size)],
    idle_limit: if rng.chance(0.6) { rng.below(5) } else { none },
    figures: List.filled_by(3 + rng.below(4), n => Frozen.of(random_figure(edit rng, n, shapes))),
  }

  made.finish = random_finish(edit rng, made)
  made
}

fn random_facing(edit rng: Rng) -> Facing { Facing.all[rng.below(4)] }

pub fn random_figure(edit rng: Rng, number: Int, shapes: [List<Spot>]) -> Figure {
  before = shapes[rng.below(shapes.size)]
  after = shapes[rng.below(shapes.size)]
  idle_chance = [0.0, 0.2, 0.6][rng.below(3)]
  standing = before.filter(spot => after.has(spot) and rng.chance(idle_chance))
  movers = before.filter(spot => not standing.has(spot))
  var targets = after.filter(spot => not standing.has(spot))
  if rng.chance(0.6) { rng.shuffle(edit targets) }
  Figure {
    name: "Figure {number}",
    beats: [1, 1, 1, 2, 2, 3][rng.below(6)],
    formations: List.filled_by(1 + rng.below(3), _ => random_formation(edit rng, before)),
    parts: List.filled_by(movers.size, i => Part {
      from: movers[i],
      to: targets[i],
      turns_to: if rng.chance(0.5) { random_facing(edit rng) } else { none },
    }),
    meetings: List.filled_by(if movers.size < 3 { 0 } else { rng.below(3) }, _ => {
      rng.sample(movers, 2 + rng.below(2))
    }),
  }
}

// At most one place is choosy about its dancer, and one about its facing, so that it often fits.
fn random_formation(edit rng: Rng, spots: [Spot]) -> Formation {
  everyone = List.filled_by(spots.size, id => DancerId(id))
  var places = spots.map(spot => Place { spot, dancers: everyone, facings: copy Facing.all })
  if rng.chance(0.7) {
    places[rng.below(spots.size)].dancers = rng.sample(everyone, (2 * spots.size).ceil_div(3))
  }

  if rng.chance(0.7) {
    places[rng.below(spots.size)].facings = rng.sample(Facing.all, 1 + rng.below(4))
  }

  Formation { name: "", places }
}

fn random_finish(edit rng: Rng, book: Book) -> Formation {
  var scene = Scene.opening(book)
  for phrase in book.phrases {
    var left: Int = phrase
    for _ in 0..20 {
      figure = book.figures[rng.below(book.figures.size)]
      if figure.beats <= left and scene.after(figure.value, book.idle_limit) is some(next) {
        scene = next
        left -= figure.beats
      }
    }
  }

  places = List.filled_by(scene.stances.size, id => Place {
    spot: scene.stances[id].spot,
    dancers: [id],
    facings: if rng.chance(0.3) { [scene.stances[id].facing] } else { copy Facing.all },
  })

  Formation { name: "finish", places: places.sorted_by(place => place.spot) }
}

// Returns the book in slower music, where each beat has become several. The same dances fit.
pub fn slowed(book: Book, times: Beats) -> Book {
  Book {
    ..book,
    phrases: book.phrases.map(phrase => Beats(phrase * times)),
    idle_limit: book.idle_limit.map(limit => IdleLimit(limit * times + times - 1)),
    figures: book.figures.map(figure => {
      Frozen.of(Figure { ..figure.value, beats: figure.beats * times })
    }),
  }
}

// Returns a random book that needs the wide coding. Its rests of 15 and 16 beats are too few to
// fill a phrase, but they make each beat a tick, and its idle limit is at least 16 of those.
pub fn random_wide_book(seed: Int) -> Book {
  var made = slowed(random_book(seed), 17)
  made.idle_limit = made.idle_limit else book.max_idle_limit
  for beats in 15..17 {
    rest = Figure { ..made.figures[0].value, name: "Rest {beats}", beats, parts: [], meetings: [] }
    made.figures.push(Frozen.of(rest))
  }

  made
}

// Returns a random book for a small set, whose music is too long to try every sequence.
pub fn random_long_book(seed: Int) -> Book {
  var rng = random.new(seed), made = random_book(seed)
  while made.dancers.size > 4 { made = random_book(rng.below(1 << 32)) }
  made.phrases = made.phrases + made.phrases + made.phrases
  made.finish = random_finish(edit rng, made)
  made
}

// Counts the dances that fit, by the ways to reach each scene at each beat.
pub fn count_dances(book: Book) -> Int {
  var ways = List.filled(book.phrases.sum() + 1, Map<Scene, Int>()), phrase_start = 0
  ways[0][Scene.opening(book)] = 1
  for phrase in book.phrases {
    phrase_end = phrase_start + phrase
    for beat in phrase_start..phrase_end {
      for scene, count in replace(edit ways[beat], Map()) {
        for figure in book.figures {
          if beat + figure.beats > phrase_end { continue }
          var next = scene.after(figure.value, book.idle_limit) else continue
          if book.idle_limit is none { next.waits.fill(0) }
          ways[beat + figure.beats].get_or_insert(next, 0) += count
        }
      }
    }

    phrase_start = phrase_end
  }

  ways[phrase_start]
    .filter_map((scene, count) => if scene.is_in(book.finish) { count } else { none })
    .sum()
}

// Tries every sequence of figures, and returns those that fit, as positions in the book.
pub fn all_dances(book: Book) -> List<List<Size>> { endings(book, Scene.opening(book), 0) }

fn endings(book: Book, scene: Scene, beat: Int) -> List<List<Size>> {
  phrase_ends = List.filled_by(book.phrases.size, p => book.phrases[..p + 1].sum())
  phrase_end = phrase_ends.first_where(end => end > beat) else {
    return if scene.is_in(book.finish) { [[]] } else { [] }
  }

  var found = List<List<Size>>()
  for index, figure in book.figures {
    if beat + figure.beats > phrase_end { continue }
    next = scene.after(figure.value, book.idle_limit) else continue
    for rest in endings(book, next, beat + figure.beats) { found.push([Size(index)] + rest) }
  }

  found
}

// Lists every wish that a dance grants, apart from `omit` and `no repeats`.
fn things_done(book: Book, dance: [Size]) -> List<Wish> {
  var done = List<Wish>(), scene = Scene.opening(book), beat = 1
  for index in dance {
    figure = book.figures[index]
    done.append([:include(figure.name), :at(beat, figure.name)])
    for spots in figure.meetings {
      ids = spots.filter_map(spot => scene.stances.find_where(stance => stance.spot == spot))
      for a in ids {
        for b in ids {
          if a != b { done.push(:meet(a, b)) }
        }
      }
    }

    scene = scene.after(figure.value, book.idle_limit) else panic("the dance fits")
    beat += figure.beats
  }

  done
}

pub fn grants(book: Book, dance: [Size], wish: Wish) -> Bool {
  match wish {
    :omit(name) => not things_done(book, dance).has(:include(name))
    :no_repeats => Set.of(dance).size == dance.size
    else => things_done(book, dance).has(wish)
  }
}

// Returns the dances that fit and grant these wishes, by trying every sequence.
pub fn granting_dances(book: Book, wishes: [Wished]) -> List<List<Size>> {
  all_dances(book).filter(dance => wishes.all(own => grants(book, dance, own.wish)))
}

fn random_wish(edit rng: Rng, book: Book) -> Wish {
  name = book.figures[rng.below(book.figures.size)].name
  (a, b) = (rng.below(book.dancers.size), rng.below(book.dancers.size))
  match rng.below(6) {
    0 => :omit(name)
    1 => :at(1 + rng.below(book.phrases.sum()), name)
    2 => :no_repeats
    3 | 4 if a != b => :meet(a, b)
    else => :include(name)
  }
}

// Returns a random book with one to five wishes. Most are granted by one chosen dance, so that
// there's often a dance that grants them all.
pub fn random_wishing_book(seed: Int) -> Book {
  var rng = random.new(seed), made = random_book(seed)
  while all_dances(made).size < 3 and rng.chance(0.9) { made = random_book(rng.below(1 << 32)) }
  chosen = rng.choice(all_dances(made))
  for line in 1..2 + rng.below(5) {
    var wish = random_wish(edit rng, made)
    if chosen is some(dance) and rng.chance(0.8) {
      while not grants(made, dance, wish) { wish = random_wish(edit rng, made) }
    }

    made.wishes.push(Wished { wish, line })
  }

  made
}

// Returns the book with a look-alike for two of its figures. Each moves people as its original
// does, but those who stay on their spots may stand or dance, and it may start or meet otherwise.
pub fn with_look_alikes(book: Book, seed: Int) -> Book {
  var rng = random.new(seed), made = copy book
  for number in 0..2 {
    var figure = copy made.figures[rng.below(made.figures.size)].value
    spots = figure.formations[0].places.map(place => place.spot)
    figure.name = "Look-alike {number}"
    figure.parts.retain(part => part.from != part.to or rng.chance(0.7))
    for spot in spots {
      if figure.parts.all(part => part.from != spot) and rng.chance(0.3) {
        figure.parts.push(Part { from: spot, to: spot, turns_to: none })
      }
    }

    movers = figure.parts.map(part => part.from)
    figure.meetings = if movers.size >= 2 and rng.chance(0.5) {
      [rng.sample(movers, 2)]
    } else {
      []
    }

    if rng.chance(0.3) { figure.formations = [random_formation(edit rng, spots)] }
    made.figures.insert(rng.below(made.figures.size + 1), Frozen.of(figure))
  }

  made
}

fn scene_after(book: Book, dance: [Size]) -> Scene? {
  var scene = Scene.opening(book)
  for index in dance {
    scene = try scene.after(book.figures[index].value, book.idle_limit)
  }

  scene
}

// Returns the swaps for figure n, by dancing the whole dance with each figure in its place.
pub fn swaps_for(book: Book, dance: [Size], n: Size) -> List<Size> {
  shown = scene_after(book, dance[..n + 1]) else panic("the dance fits")
  List.filled_by(book.figures.size, index => Size(index)).filter(index => {
    swapped = dance[..n] + [index] + dance[n + 1..]
    index != dance[n]
      and book.figures[index].beats == book.figures[dance[n]].beats
      and scene_after(book, swapped[..n + 1]) is some(scene)
      and scene.stances == shown.stances
      and scene_after(book, swapped) is not none
      and book.wishes.all(own => grants(book, swapped, own.wish))
  })
}
