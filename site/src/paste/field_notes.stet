// Reads stations that were pasted from a spreadsheet or typed as lines of text.
import ../rules/survey { Station, Survey }
import ./columns { Problem, station_from }
import ./headings
import ./separators { cells_of }
import ./thousands

// Each line is a station. Blank lines are skipped, and so is a first row of headings, unless it
// contradicts the order of the columns.
pub fn read_stations(text: Str) -> Survey {
  var stations = List<Station>(), is_first = true
  for index, line in text.replace("−", "-").lines() {
    cells = cells_of(line)
    if cells.is_empty() { continue }
    {
      if replace(edit is_first, false) and headings.are_headings(cells) {
        headings.refuse_if_misplaced(line)
      } else {
        thousands.refuse_if_in_doubt(line, cells)
        stations.push(station_from(cells, index))
      }
    } catch problem {
      fail Problem { message: "Line {index + 1}: {problem.message}" }
    }
  }

  Survey.of(stations) catch refusal { fail Problem { message: refusal.message() } }
}
