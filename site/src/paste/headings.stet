// Tells a row of headings from a station, and checks that its columns are in order.
import unicode
import ../rules/survey { Hundredths }
import ./columns { Column, Problem }
import ./separators { headings_of }

// Headings may have a number or two in them, as in "Slope 1". A line with more could be a station
// that's written in a way that can't be read, and that mustn't be skipped.
pub fn are_headings(cells: [Text]) -> Bool {
  not cells.any(cell => Hundredths.read(cell) is not none)
    and cells.sum(cell => runs_of_digits(cell)) <= 2
}

fn runs_of_digits(cell: Str) -> Int {
  var runs = 0
  for at, byte in cell.bytes {
    if byte.is_digit() and (at == 0 or not cell[at - 1].is_digit()) { runs += 1 }
  }

  runs
}

// A heading that has one of these words belongs over that column. The earliest here counts, so that
// "Left grade" is a side slope.
const column_words: List<(Text, Column)> = [
  ("left", :left), ("right", :right), ("rock", :rock), ("grade", :new_grade),
]

pub fn refuse_if_misplaced(line: Str) {
  headings = headings_of(line) else return
  for at, heading in headings {
    words = words_of(heading)
    (_, proper) = column_words.first_where(it => words.has(it.0)) else continue
    if Column.all.get(at) != proper {
      fail Problem {
        message: "“{heading}” is over the wrong column. The order has to be distance, ground, left slope, right slope, depth to rock and new grade.",
      }
    }
  }
}

fn words_of(heading: Str) -> List<Text> {
  var words: List<Text> = [""]
  for char in heading.lower_ascii().chars {
    if unicode.is_letter(char) { words[words.size - 1].push_char(char) } else { words.push("") }
  }

  words
}
