// The text of a kept dress, which is the same in the wardrobe as in a file. Its first line says
// what it is, and ends with the CRC-32 of its second, which is a Listing in JSON.
import crc
import json { Json }
import ./cell { Cell, Cells, Crystal }
import ./dress { Dress }
import ./flaw { Flaw }
import ./grid { Place, Point, column_of, place_at, row_of }
import ./keepsake { Keepsake }
import ./name { Name }

pub const signature = "Dress in the Salt Lake, format 1, check "

// A cell that isn't empty or part of the hanger. Threads are placed in dots, and salt in cells.
type Entry =
  | thread(x: Int, y: Int)
  | waxed(x: Int, y: Int)
  | salt(column: Int, row: Int, left: Int, top: Int, size: Int, behind: Point?)

data Listing { name: Text, fallen: Int, entries: List<Entry> }

Listing is Json { is_saved = true }

fn Entry.of(place: Place, cell: Cell) -> Entry? {
  match cell {
    :empty | :hanger => none
    :thread(point) => :thread(point.x, point.y)
    :waxed(point) => :waxed(point.x, point.y)
    :salt(Crystal { left, top, size }, behind) =>
      :salt(column_of(place), row_of(place), left, top, size, behind)
  }
}

fn Entry.place(self) -> Place? {
  match self {
    :thread(x, y) | :waxed(x, y) => Point { x, y }.place()
    :salt(column, row, _, _, _, _) => place_at(column, row)
  }
}

fn Entry.cell(self) -> Cell {
  match self {
    :thread(x, y) => :thread(Point { x, y })
    :waxed(x, y) => :waxed(Point { x, y })
    :salt(_, _, left, top, size, behind) => :salt(Crystal { left, top, size }, behind)
  }
}

fn entries_of(dress: Dress) -> List<Entry> {
  var entries = List<Entry>()
  for place, cell in dress.cells {
    if Entry.of(place, cell) is some(entry) { entries.push(entry) }
  }

  entries
}

fn lay_out(entries: [Entry]) -> Cells {
  var cells: Cells = copy Dress().cells
  for entry in entries {
    place = entry.place() else fail Flaw.damaged
    if cells[place].is_solid() { fail Flaw.damaged }
    cells[place] = entry.cell()
  }

  cells
}

fn first_line(body: Str) -> Text { "{signature}{crc.crc32(0, body)}" }

fn seal(body: Str) -> Text { "{first_line(body)}\n{body}\n" }

// Mail may change how lines end, which does no harm.
fn unseal(text: Str) -> Str {
  if not text.starts_with(signature) { fail Flaw.not_a_dress }
  (first, some(rest)) = text.cut('\n') else fail Flaw.damaged
  body = rest.trim()
  if first.trim() != first_line(body) { fail Flaw.damaged }
  body
}

pub fn write(kept: Keepsake) -> Text {
  seal(json.encode(Listing {
    name: kept.name,
    fallen: kept.fallen,
    entries: entries_of(kept.dress),
  }))
}

pub fn read(text: Str) -> Keepsake {
  listing = json.try_decode<Listing>(unseal(text)) else fail Flaw.damaged
  title = Name.of(listing.name) else fail Flaw.damaged
  Keepsake(title, Dress.of(lay_out(listing.entries)), listing.fallen)
}
