// What each tool does to a dress, from the press of the pointer to its release.
import ./cell { Cell, Cells, is_salted }
import ./chains { hangs }
import ./dress {
  Dress, Scrap, drops_what_came_loose, only_cuts, only_sews, only_takes_away, only_waxes,
  only_wipes,
}
import ./grid { Place, Point, cell_count, center_of, touches }
import ./lake { Lake }
import ./mirror { twin_cell, twin_stitch }
import ./strain { holds_its_salt, strained }
import ./stroke
import ./tool { Brush, Tool, brush_radius }

part proofs/symmetry

// A thread's end is tied to anything within this many dots, so that a near miss holds.
const tying_reach = 36

// `before` is the lake as it was at the press.
pub data Gesture { tool: Tool, is_mirrored: Bool, before: Lake, start: Point, tip: Point }

// The tool has changed no cell except in its own way, and only the sponge has moved any specks.
spec fn does_only_its_job(tool: Tool, before: Lake, after: Lake) -> Bool {
  after.fallen == before.fallen
    and (tool == :sponge or identical(after.dissolved, before.dissolved))
    and match tool {
      :thread | :drape => only_sews(before.dress.cells, after.dress.cells)
      :wax => only_waxes(before.dress.cells, after.dress.cells)
      :snip => only_cuts(before.dress.cells, after.dress.cells)
      :sponge => only_wipes(before.dress.cells, after.dress.cells)
    }
}

// A ring at this dot takes in the cell, or its twin if the stroke is mirrored.
spec fn takes_in(dot: Point, is_mirrored: Bool, at: Place) -> Bool {
  stroke.is_within(dot, 22, at) or (is_mirrored and stroke.is_within(dot, 22, twin_cell(at)))
}

// The salt is gone from every cell that a ring at one of these dots takes in, and from no other.
spec fn wipes_around(dots: [Point], is_mirrored: Bool, before: Lake, after: Lake) -> Bool {
  every at: Place {
    is_taken_in = any dot in dots { takes_in(dot, is_mirrored, at) }
    after.dress.cells[at]
      == if is_taken_in { before.dress.cells[at].rinsed() } else { before.dress.cells[at] }
  }
}

pub fn Gesture.move_to(edit self, edit lake: Lake, point: Point) {
  claim does_only_its_job(@tool, old lake, lake)
  claim if @tool == :sponge {
    wipes_around(stroke.line(old @tip, point), @is_mirrored, old lake, lake)
  }

  claim @keeps_symmetry(old lake, lake)
  claim identical(self, Gesture { ..old self, tip: point })
  claim terminates

  for dot in stroke.line(@tip, point) {
    invariant does_only_its_job(@tool, old lake, lake)

    @touch(edit lake, dot)
  }

  @tip = point
}

fn Gesture.touch(self, edit lake: Lake, dot: Point) {
  claim does_only_its_job(@tool, old lake, lake)
  claim if @tool == :sponge { wipes_around([dot], @is_mirrored, old lake, lake) }
  claim @keeps_symmetry(old lake, lake)

  match @tool.work {
    :sews_its_path => sew(edit lake, @stitches(dot))
    :hangs_a_thread => {}
    :brushes(brush) => {
      proof twins_are_salted_alike(lake.dress.cells)
      apply_brush(edit lake, brush, @brushed(dot))
    }
  }
}

fn sew(edit lake: Lake, dots: [Point]) {
  claim does_only_its_job(:thread, old lake, lake)
  claim if are_paired(dots) and is_symmetric(old lake.dress.cells) {
    is_symmetric(lake.dress.cells)
  }

  for done, dot in dots {
    invariant does_only_its_job(:thread, old lake, lake)
    invariant is_sewn_along(dots[..done], old lake.dress.cells, lake.dress.cells)

    lake.sew(dot)
  }

  proof pairs_cross_twins(dots)
}

spec fn tool_with(brush: Brush) -> Tool {
  match brush {
    :coat => :wax
    :cut => :snip
    :wipe => :sponge
  }
}

fn apply_brush(edit lake: Lake, brush: Brush, places: [Place]) {
  claim does_only_its_job(tool_with(brush), old lake, lake)
  claim is_brushed(tool_with(brush), places, old lake.dress.cells, lake.dress.cells)

  for done, place in places {
    invariant is_brushed(tool_with(brush), places[..done], old lake.dress.cells, lake.dress.cells)

    match brush {
      :coat => lake.wax(place)
      :cut => lake.cut(place)
      :wipe => lake.wipe(place)
    }
  }
}

// A shape is worked out for one side and then mirrored, since it might round differently if it were
// worked out again for the other.
fn Gesture.stitches(self, dot: Point) -> List<Point> {
  if @is_mirrored { [dot, twin_stitch(dot)] } else { [dot] }
}

fn Gesture.brushed(self, dot: Point) -> List<Place> {
  claim every at: Place { result.has(at) == takes_in(dot, @is_mirrored, at) }

  places = stroke.disc(dot, brush_radius)
  if @is_mirrored { places + places.map(twin_cell) } else { places }
}

// Whether a brush would pass over salt, on either side, if it were moved to this point.
pub fn Gesture.meets_salt(self, point: Point) -> Bool {
  cells = @before.dress.cells
  stroke.line(@tip, point).any(dot => @brushed(dot).any(place => cells[place].is_salt()))
}

// Returns what falls.
pub fn Gesture.finish(self, edit lake: Lake) -> List<Scrap> {
  // A snip or the sponge drops just what it has set loose, and no other stroke drops anything.
  claim if @tool is :snip | :sponge and old lake.dress != @before.dress {
    drops_what_came_loose(@before.dress.cells, strained(old lake.dress).cells, lake.dress.cells)
  } else {
    does_only_its_job(@tool, old lake, lake) and result.is_empty()
  }

  // Whatever else snaps or falls, a piece that was already untied loses only what the tool took.
  claim if @tool is :snip | :sponge and only_takes_away(@before.dress.cells, old lake.dress.cells) {
    every at: Place {
      hangs(@before.dress.cells, at) or lake.dress.cells[at] == old lake.dress.cells[at]
    }
  }

  // Away from the hook, a drape and the knots are the same on both sides.
  claim if @tool is :thread | :drape | :wax and @knots_alike(@start) and @knots_alike(@tip) {
    @keeps_symmetry(old lake, lake)
  }

  // The release dissolves nothing, and neither tool leaves salt hanging in the air, or on a thread
  // that can't carry it.
  claim identical(lake.dissolved, old lake.dissolved)
  claim if @tool is :snip | :sponge and only_takes_away(@before.dress.cells, old lake.dress.cells) {
    if holds_its_salt(@before.dress.cells) { holds_its_salt(lake.dress.cells) }
  }

  match @tool.work {
    :sews_its_path | :hangs_a_thread =>
      sew(edit lake, @slack_threads() + @knots(@start) + @knots(@tip))
    :brushes(brush) => if brush.can_drop_pieces and lake.dress != @before.dress {
      return lake.drop_loosened_pieces(@before.dress)
    }
  }

  []
}

// The dots that a drape would sew if it were let go now.
pub fn Gesture.slack_threads(self) -> List<Point> {
  claim if @is_mirrored { are_paired(result) }

  if @tool.work != :hangs_a_thread { return [] }
  stroke.sag(@start, @tip).flat_map(dot => @stitches(dot))
}

fn Gesture.knots(self, end: Point) -> List<Point> {
  claim if @is_mirrored and @knots_alike(end) { are_paired(result) }

  cells = @before.dress.cells
  if not @is_mirrored { return knot(cells, end) }

  // The two sides of the dress may differ, so the other knot is found in its mirror image.
  image: Cells = List.filled_by(cell_count, place => cells[twin_cell(place)])
  proof if @knots_alike(end) { same_knot(cells, image, end) }
  knot(cells, end) + knot(image, end).map(twin_stitch)
}

// The dots from a thread's end to whatever it's tied to, or none if nothing is in reach.
fn knot(cells: Cells, end: Point) -> List<Point> {
  in_reach = stroke.disc(end, tying_reach).filter(place => cells[place].is_solid())

  // Salt is the last choice, since a rinse would undo that knot.
  nearest = in_reach.min_by(place => {
    (cells[place].rinsed() is :empty, stroke.squared_distance(center_of(place), end))
  }) else return []

  stroke.line(end, center_of(nearest))
}
