// Reads a drawing of the floor. It has a word for each spot: a period if nobody is there, or else a
// name and any arrows, as in `1Mv` or `*<>`. What a name means is up to the caller.
import ./floor { Facing, Floor, Spot }

const arrows = ascii_set("^>v<")

// Something wrong in the caller's file. It has no line if something is missing altogether.
pub data Mistake { line: Int?, message: Text }

// A line of the file, without its comment.
pub data Line { number: Int, text: Str }

// A spot where someone is drawn.
pub data Mark { line: Int, spot: Spot, name: Text, facings: List<Facing> }

pub fn Line.mistake(self, message: Str) -> Mistake { Mistake { line: @number, message } }

pub fn Mark.mistake(self, message: Str) -> Mistake { Mistake { line: @line, message } }

// Returns the size of the floor that these rows show.
pub fn measure(rows: [Line]) -> Floor {
  Floor {
    rows: rows.size,
    columns: if rows.first() is some(top) { top.text.words().count() } else { 0 },
  }
}

// Returns the marks in reading order. A wrong number of rows is blamed on the heading.
pub fn read(heading: Line, rows: [Line], floor: Floor) -> List<Mark> {
  if rows.size != floor.rows {
    fail heading.mistake("draw {floor.rows.with_noun("row", "rows")}, as the opening does")
  }

  var marks = List<Mark>()
  for row, line in rows {
    words = line.text.words().list()
    if words.size != floor.columns {
      fail line.mistake(
        "every row needs {floor.columns.with_noun("spot", "spots")}; draw an empty one as a period"
      )
    }

    for column, word in words {
      if word != "." {
        marks.push(read_mark(line, row * floor.columns + column, word))
      }
    }
  }

  marks
}

fn read_mark(line: Line, spot: Spot, word: Str) -> Mark {
  name_size = word.find_in(arrows) else word.size
  if name_size == 0 or word.bytes.skip(name_size, arrows) != word.size {
    fail line.mistake("`{word}` should be a name and then any arrows: ^ > v <")
  }

  facings = Facing.all.filter(facing => word.contains(facing.arrow))
  Mark { line: line.number, spot, name: word[..name_size], facings }
}
