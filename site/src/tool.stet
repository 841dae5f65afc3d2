// What each tool is. handwork.stet applies them to a dress.

// The two kinds that sew also tie their thread's ends, when they're let go.
pub type Work = sews_its_path | hangs_a_thread | brushes(Brush)

// What a brush does to each cell that its ring takes in. One that takes something away can set
// pieces loose, and they drop when it's let go.
pub table Brush | can_drop_pieces: Bool {
  coat          | false
  cut           | true
  wipe          | true
}

pub table Tool | label: Str | work: Work      | hint: Str {
  thread       | "Thread"   | :sews_its_path  | "Draw freely. Start or end on the hanger or the dress, to tie the thread on."
  drape        | "Drape"    | :hangs_a_thread | "Drag from one spot to another, and a slack thread hangs between them."
  wax          | "Wax"      | :brushes(:coat) | "Brush along a thread, and that stretch stays bare in the brine."
  snip         | "Snip"     | :brushes(:cut)  | "Drag across a thread to cut it. Only what you cut loose falls."
  sponge       | "Sponge"   | :brushes(:wipe) | "Rub salt away, and it dissolves back into the lake."
}

// What to say once a stroke has passed over salt, which these two leave as it is.
pub table hint_on_salt(tool: Tool) -> Str? {
  :snip                        => "Scissors don't cut salt."
  :wax                         => "Wax doesn't take on salted thread."
  :thread or :drape or :sponge => none
}

// These are in dots. A brush's ring is its reach, and any other ring only shows where the tool is.
pub const brush_radius = 22
const needle_radius = 8

pub fn Tool.ring_radius(self) -> Int {
  if @work is :brushes(_) { brush_radius } else { needle_radius }
}
