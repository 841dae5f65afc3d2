// What each tool does to a dress, from the press of the pointer to its release.
import ./chains { hangs }
import ./dress {
  Scrap, drops_what_came_loose, only_cuts, only_sews, only_takes_away, only_waxes, only_wipes,
}
import ./grid { Place, Point, center_of }
import ./keepsake { holds_its_salt }
import ./lake { Lake }
import ./strain { strained }
import ./stroke

pub table Tool | label: Str | hint: Str {
  thread       | "Thread"   | "Draw freely. Start or end on the hanger or the dress, to tie the thread on."
  drape        | "Drape"    | "Drag from one spot to another, and a slack thread hangs between them."
  wax          | "Wax"      | "Brush along a thread, and that stretch stays bare in the brine."
  snip         | "Snip"     | "Drag across a thread to cut it. Only what you cut loose falls."
  sponge       | "Sponge"   | "Rub salt away, and it dissolves back into the lake."
}

// What to say once a stroke has passed over salt, which these two leave as it is.
pub table hint_on_salt(tool: Tool) -> Str? {
  :snip                        => "Scissors don't cut salt."
  :wax                         => "Wax doesn't take on salted thread."
  :thread or :drape or :sponge => none
}

// These are in dots. A thread's end is tied to anything within reach, so that a near miss holds.
pub const brush_radius = 22
const tying_reach = 36

// `before` is the lake as it was at the press.
pub data Gesture { tool: Tool, is_mirrored: Bool, before: Lake, start: Point, tip: Point }

// The tool has changed no cell except in its own way, and only the sponge has moved any specks.
spec fn does_only_its_job(tool: Tool, before: Lake, after: Lake) -> Bool {
  after.fallen == before.fallen
    and (tool == :sponge or identical(after.dissolved, before.dissolved))
    and match tool {
      :thread | :drape => only_sews(before.dress.cells, after.dress.cells)
      :wax => only_waxes(before.dress.cells, after.dress.cells)
      :snip => only_cuts(before.dress.cells, after.dress.cells)
      :sponge => only_wipes(before.dress.cells, after.dress.cells)
    }
}

// The salt is gone from every cell that a ring at one of these dots takes in, and from no other.
spec fn wipes_around(dots: [Point], before: Lake, after: Lake) -> Bool {
  every at: Place {
    is_taken_in = any dot in dots { stroke.is_within(dot, 22, at) }
    after.dress.cells[at]
      == if is_taken_in { before.dress.cells[at].rinsed() } else { before.dress.cells[at] }
  }
}

pub fn Gesture.move_to(edit self, edit lake: Lake, point: Point) {
  claim does_only_its_job(@tool, old lake, lake)
  claim if @tool == :sponge { wipes_around((old self).path_to(point), old lake, lake) }
  claim identical(self, Gesture { ..old self, tip: point })
  claim terminates

  for dot in @path_to(point) {
    invariant does_only_its_job(@tool, old lake, lake)

    touch(edit lake, @tool, dot)
  }

  @tip = point
}

// Every dot that the tool passes on its way to this point, on either side.
fn Gesture.path_to(self, point: Point) -> List<Point> {
  claim every dot: Point {
    result.has(dot)
      == (stroke.line(@tip, point).has(dot)
        or (@is_mirrored and stroke.line(stroke.mirrored(@tip), stroke.mirrored(point)).has(dot)))
  }

  @sides(@tip, point).flat_map(((from, to)) => stroke.line(from, to))
}

fn touch(edit lake: Lake, tool: Tool, dot: Point) {
  claim does_only_its_job(tool, old lake, lake)
  claim if tool == :sponge { wipes_around([dot], old lake, lake) }

  match tool {
    :thread => lake.sew(dot)
    :wax => for place in stroke.disc(dot, brush_radius) { lake.wax(place) }
    :snip => for place in stroke.disc(dot, brush_radius) { lake.cut(place) }
    :sponge => for place in stroke.disc(dot, brush_radius) { lake.wipe(place) }
    :drape => {}
  }
}

// Whether a brush would pass over salt, on either side, if it were moved to this point.
pub fn Gesture.meets_salt(self, point: Point) -> Bool {
  cells = @before.dress.cells
  @path_to(point).any(dot => stroke.disc(dot, brush_radius).any(place => cells[place].is_salt()))
}

// Returns what falls.
pub fn Gesture.finish(self, edit lake: Lake) -> List<Scrap> {
  // A snip or the sponge drops just what it has set loose, and no other stroke drops anything.
  claim if @tool is :snip | :sponge and old lake.dress != @before.dress {
    drops_what_came_loose(@before.dress.cells, strained(old lake.dress).cells, lake.dress.cells)
  } else {
    does_only_its_job(@tool, old lake, lake) and result.is_empty()
  }

  // Whatever else snaps or falls, a piece that was already untied loses only what the tool took.
  claim if @tool is :snip | :sponge and only_takes_away(@before.dress.cells, old lake.dress.cells) {
    every at: Place {
      hangs(@before.dress.cells, at) or lake.dress.cells[at] == old lake.dress.cells[at]
    }
  }

  // The release dissolves nothing, and neither tool leaves salt hanging in the air, or on a thread
  // that can't carry it.
  claim identical(lake.dissolved, old lake.dissolved)
  claim if @tool is :snip | :sponge and only_takes_away(@before.dress.cells, old lake.dress.cells) {
    if holds_its_salt(@before.dress.cells) { holds_its_salt(lake.dress.cells) }
  }

  match @tool {
    :thread | :drape => {
      for dot in @slack_threads() { lake.sew(dot) }
      for (from, to) in @sides(@start, @tip) {
        @tie(edit lake, from)
        @tie(edit lake, to)
      }
    }
    :snip | :sponge => if lake.dress != @before.dress { return lake.drop_cut_pieces(@before.dress) }
    :wax => {}
  }

  []
}

// The dots that a drape would sew if it were let go now.
pub fn Gesture.slack_threads(self) -> List<Point> {
  if @tool != :drape { return [] }
  @sides(@start, @tip).flat_map(((from, to)) => stroke.sag(from, to))
}

fn Gesture.sides(self, from: Point, to: Point) -> List<(Point, Point)> {
  if @is_mirrored {
    [(from, to), (stroke.mirrored(from), stroke.mirrored(to))]
  } else {
    [(from, to)]
  }
}

fn Gesture.tie(self, edit lake: Lake, end: Point) {
  claim does_only_its_job(:thread, old lake, lake)

  cells = @before.dress.cells
  in_reach = stroke.disc(end, tying_reach).filter(place => cells[place].is_solid())

  // Salt is the last choice, since a rinse would undo that knot.
  knot = in_reach.min_by(place => {
    (cells[place].rinsed() is :empty, stroke.squared_distance(center_of(place), end))
  }) else return

  for dot in stroke.line(end, center_of(knot)) { lake.sew(dot) }
}
