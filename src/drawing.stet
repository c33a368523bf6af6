// Reads a drawing of the floor. It has a word for each spot: a period if nobody is there, or else a
// name and any arrows, as in `1Mv` or `*<>`. What a name means is up to the caller.
import ./book { are_rising }
import ./floor { Facing, Floor, Spot }

const arrows = ascii_set("^>v<")

// Something wrong in the caller's file. It has no line if something is missing altogether.
pub data Mistake { line: Int?, message: Text }

// A line of the file, without its comment.
pub data Line { number: Int, text: Str }

// A spot where someone is drawn.
pub data Mark { line: Int, spot: Spot, name: Text, facings: List<Facing> }

pub fn Line.mistake(self, message: Str) -> Mistake { Mistake { line: @number, message } }

pub fn Mark.mistake(self, message: Str) -> Mistake { Mistake { line: @line, message } }

// Returns the size of the floor that these rows show.
pub fn measure(rows: [Line]) -> Floor {
  Floor {
    rows: rows.size,
    columns: if rows.first() is some(top) { top.text.words().count() } else { 0 },
  }
}

pub spec fn spots_of(marks: [Mark]) -> [Spot] { marks.map(mark => mark.spot) }

// The word is the mark's name and then only arrows, which are the mark's facings.
spec fn is_mark_for(mark: Mark, spot: Int, word: [u8]) -> Bool {
  mark.spot == spot
    and mark.name.bytes.is_prefix_of(word)
    and (every i, byte in word { arrows.has(byte) == (i >= mark.name.size) })
    and every facing: Facing { mark.facings.has(facing) == word.has(facing.arrow[0]) }
}

// Returns the marks in reading order. A wrong number of rows is blamed on the heading.
pub fn read(heading: Line, rows: [Line], floor: Floor) -> List<Mark> {
  claim if succeeds { are_rising(spots_of(result)) and rows.size == floor.rows }

  // Each mark is a word of the drawing, and each word but a period has a mark.
  claim if succeeds {
    every mark in result {
      any row, line in rows {
        any column, word in line.text.word_list() {
          word != "." and is_mark_for(mark, row * floor.columns + column, word)
        }
      }
    }
  }

  claim if succeeds {
    every row, line in rows {
      line.text.word_list().size == floor.columns and every column, word in line.text.word_list() {
        word == "." or any mark in result { mark.spot == row * floor.columns + column }
      }
    }
  }

  if rows.size != floor.rows {
    fail heading.mistake("draw {floor.rows.with_noun("row", "rows")}, as the opening does")
  }

  var marks = List<Mark>()
  for row, line in rows {
    words = line.text.words().list()
    if words.size != floor.columns {
      fail line.mistake(
        "every row needs {floor.columns.with_noun("spot", "spots")}; draw an empty one as a period"
      )
    }

    for column, word in words {
      invariant are_rising(spots_of(marks))
        and every mark in marks { mark.spot < row * floor.columns + column }

      if word != "." {
        marks.push(read_mark(line, row * floor.columns + column, word))
      }
    }
  }

  marks
}

fn read_mark(line: Line, spot: Spot, word: Str) -> Mark {
  claim if succeeds { is_mark_for(result, spot, word.bytes) }

  name_size = word.find_in(arrows) else word.size
  if name_size == 0 or word.bytes.skip(name_size, arrows) != word.size {
    fail line.mistake("`{word}` should be a name and then any arrows: ^ > v <")
  }

  facings = Facing.all.filter(facing => word.contains(facing.arrow))
  Mark { line: line.number, spot, name: word[..name_size], facings }
}
