// The text of a kept dress, which is the same in the wardrobe as in a file. Its first line says
// what it is, and ends with the CRC-32 of its second, which is a Listing in JSON.
import crc
import json { Json }
import ./cell { Cell, Cells, Crystal }
import ./dress { Dress }
import ./flaw { Flaw }
import ./grid { Place, Point, column_of, place_at, row_of }
import ./hanger
import ./keepsake { Keepsake }
import ./name { Name }

pub const signature = "Dress in the Salt Lake, format 1, check "

// A cell that isn't empty or part of the hanger. Threads are placed in dots, and salt in cells.
type Entry =
  | thread(x: Int, y: Int)
  | waxed(x: Int, y: Int)
  | salt(column: Int, row: Int, left: Int, top: Int, size: Int, behind: Point?)

data Listing { name: Text, fallen: Int, entries: List<Entry> }

Listing is Json { is_saved = true }

fn Entry.of(place: Place, cell: Cell) -> Entry? {
  match cell {
    :empty | :hanger => none
    :thread(point) => :thread(point.x, point.y)
    :waxed(point) => :waxed(point.x, point.y)
    :salt(Crystal { left, top, size }, behind) =>
      :salt(column_of(place), row_of(place), left, top, size, behind)
  }
}

fn Entry.place(self) -> Place? {
  match self {
    :thread(x, y) | :waxed(x, y) => Point { x, y }.place()
    :salt(column, row, _, _, _, _) => place_at(column, row)
  }
}

fn Entry.cell(self) -> Cell {
  match self {
    :thread(x, y) => :thread(Point { x, y })
    :waxed(x, y) => :waxed(Point { x, y })
    :salt(_, _, left, top, size, behind) => :salt(Crystal { left, top, size }, behind)
  }
}

// There's one entry for each cell of thread or salt, which gives its place and all that it holds.
spec fn lists(entries: [Entry], cells: Cells) -> Bool {
  (every entry in entries { entry.place() is some(at) and cells[at] == entry.cell() })
    and every at: Place {
      entries.count(entry => entry.place() == at) == Int(cells[at] is not :empty | :hanger)
    }
}

fn entries_of(dress: Dress) -> List<Entry> {
  claim lists(result, dress.cells)

  var entries = List<Entry>()
  for place, cell in dress.cells {
    invariant every at: Place {
      entries.count(entry => entry.place() == at)
        == Int(at < place and dress.cells[at] is not :empty | :hanger)
    }

    if Entry.of(place, cell) is some(entry) { entries.push(entry) }
  }

  entries
}

fn lay_out(entries: [Entry]) -> Cells {
  claim if succeeds { lists(entries, result) }
  claim every dress: Dress {
    if lists(entries, dress.cells) { succeeds and result == dress.cells }
  }

  var cells: Cells = copy Dress().cells
  for done, entry in entries {
    invariant lists(entries[..done], cells)
    invariant every at: Place { (cells[at] is :hanger) == hanger.covers(at) }

    place = entry.place() else fail Flaw.damaged
    if cells[place].is_solid() { fail Flaw.damaged }
    cells[place] = entry.cell()
  }

  cells
}

// Mail or an editor may change how lines end, which does no harm.
fn first_line(body: Str) -> Text { "{signature}{crc.crc32(0, body.trim())}" }

fn seal(body: Str) -> Text {
  claim unseal(result) == body

  "{first_line(body)}\n{body}"
}

fn unseal(text: Str) -> Str {
  if not text.starts_with(signature) { fail Flaw.not_a_dress }
  (first, some(body)) = text.cut('\n') else fail Flaw.damaged
  expected = first_line(body)
  if first != expected and first != "{expected}\r" { fail Flaw.damaged }
  body
}

fn Listing.of(kept: Keepsake) -> Listing {
  claim result.describes(kept)

  Listing { name: kept.name, fallen: kept.fallen, entries: entries_of(kept.dress) }
}

pub fn write(kept: Keepsake) -> Text {
  // Every file that the page writes is accepted, and gives back the very dress that was kept.
  claim if read(result) fails { false }
  claim if read(result) returns found { found == kept }

  seal(json.encode(Listing.of(kept)))
}

pub fn read(text: Str) -> Keepsake {
  listing = json.try_decode<Listing>(unseal(text)) else fail Flaw.damaged
  listing.to_keepsake()
}

fn Listing.to_keepsake(self) -> Keepsake {
  // Nothing is repaired or left out.
  claim if succeeds { @describes(result) }
  claim every kept: Keepsake {
    if @describes(kept) { succeeds and result == kept }
  }

  title = Name.of(@name) else fail Flaw.damaged
  Keepsake(title, Dress.of(lay_out(@entries)), @fallen)
}

spec fn Listing.describes(self, kept: Keepsake) -> Bool {
  @name == kept.name and @fallen == kept.fallen and lists(@entries, kept.dress.cells)
}
