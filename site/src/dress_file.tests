import ./grid { center_of, frame_width, places_where }
import ./lake { max_depth }
import ./patterns { Pattern }
import ./samples { at, sew_down, soaked, waxed_pendant }

pub fn dress_text(title: Str, dress: Dress, fallen: Int = 0) -> Text {
  write(Keepsake(Name(title), dress, fallen))
}

pub fn pendant_file(specks: Int, title: Str) -> Text { dress_text(title, waxed_pendant(specks)) }

// A well-formed file of a waxed pendant, with any other entries, which needn't make sense.
fn forged_file(specks: Int, fallen: Int = 0, extras: [Entry] = [], title: Str = "Drop") -> Text {
  entries = entries_of(waxed_pendant(specks)) + extras
  seal(json.encode(Listing { name: title, fallen, entries }))
}

fn speck(column: Int, row: Int) -> Entry { :salt(column, row, column, row, 1, none) }

// A kimono that's wearing every speck, with each of these names.
pub fn heavy_files(titles: [Text]) -> List<Text> {
  var dress = Pattern.kimono.sketch().to_dress()
  while dress.salt < 10_000 {
    for place in places_where(place => dress.can_grow(place)) {
      crystal = Crystal { left: column_of(place) / 4 * 4, top: row_of(place) / 4 * 4, size: 4 }
      if dress.salt < 10_000 { expect dress.grow(place, crystal) }
    }
  }

  entries = entries_of(dress)
  titles.map(title => seal(json.encode(Listing { name: title, fallen: 0, entries })))
}

pub fn fullest_file() -> Text { forged_file(400, fallen: 9600) }

pub fn unsound_files() -> List<(Text, Flaw)> {
  [
    (forged_file(10, extras: [speck(81, 30)]), :salt_on_wax),
    (forged_file(10, extras: [speck(20, 150)]), :unheld_salt),
    (forged_file(401), :unheld_salt),
    (forged_file(400, fallen: 9601), :bad_counts),
    (forged_file(10, fallen: -1), :bad_counts),
  ]
}

test "a soaked dress reads back exactly, with its wax, loose thread and thread behind salt" {
  var lake = soaked(each(Pattern.gown, Pattern.kimono).sketch().to_dress(), max_depth, 600)
  _ = lake.drain()
  var dress = lake.dress
  for x in 0..frame_width { dress.sew(Point { x, y: 803 }) }
  sew_down(edit dress, 0, 0, 30)
  dress.sew(center_of(at(159, 199)))
  expect dress.cells.any(cell => cell is :salt(_, some(_)))

  kept = Keepsake("\"Frost\" \\ é\n👗", dress, lake.fallen)
  expect read(write(kept)) == kept
}

// People have files like this one, so it has to go on being read, and to mean the same.
const first_format = "Dress in the Salt Lake, format 1, check 2250922572\n"
  + `{"name":"Bud","fallen":7,"entries":[{"waxed":[644,108]},{"thread":[643,117]},`
  + `{"salt":[80,15,79,15,2,{"x":641,"y":122}]},{"salt":[79,15,79,15,2,null]}]}`

test "a file in the first format is read" {
  kept = read(if each(true, false) { first_format } else { first_format.replace("\n", "\r\n") })
  crystal = Crystal { left: 79, top: 15, size: 2 }
  expect (kept.name, kept.dress.salt, kept.fallen) == ("Bud", 2, 7)
  expect [at(80, 13), at(80, 14), at(80, 15), at(79, 15)].map(place => kept.dress.cells[place]) == [
    :waxed(Point { x: 644, y: 108 }),
    :thread(Point { x: 643, y: 117 }),
    :salt(crystal, Point { x: 641, y: 122 }),
    :salt(crystal, none),
  ]
}

test "a file that's cut short, or has any one character changed, is refused" {
  for i in 0..first_format.size {
    flaw: Flaw = if i < signature.size { :not_a_dress } else { :damaged }
    before = first_format.first_bytes(i)
    after = first_format.strip_prefix(first_format.first_bytes(i + 1)) else panic("it's a prefix")
    changed = if first_format[i] == '1' { "2" } else { "1" }
    for text in [before, "{before}{changed}{after}"] {
      _ = read(text) catch found {
        expect found == flaw
        continue
      }

      panic("it was accepted")
    }
  }
}

test "a well-formed file is refused if its salt or its counts break a rule" {
  for (text, flaw) in unsound_files() {
    _ = read(text) catch found {
      expect found == flaw
      continue
    }

    panic("it was accepted")
  }

  kept = read(fullest_file())
  expect (kept.dress.salt, kept.fallen) == (400, 9600)
}

test "nothing is repaired, whether it's out of the frame, on the hanger or listed twice" {
  extra: Entry = each(
    :thread(-1, 300),
    :waxed(300, Int.max_value()),
    speck(160, 61),
    speck(80, 11),
    speck(80, 61),
    speck(80, 60),
    :salt(79, 61, 79, 61, 1, Point { x: 4, y: 4 }),
    :salt(79, 61, 90, 61, 1, none),
  )
  expect read(forged_file(10, extras: [speck(79, 61)])).dress.salt == 11
  expect read(forged_file(10, extras: [extra])) fails :damaged
}

test "nor is a name trimmed or shortened" {
  expect read(forged_file(10, title: each("", " Drop", "a".repeat(41)))) fails :damaged
}

test "any entries are either refused or all there" (extras: List<Entry>, fallen: Int) {
  kept = read(forged_file(10, fallen: fallen, extras: extras)) catch _ { return }
  expect kept.fallen == fallen
  for entry in extras { expect entries_of(kept.dress).has(entry) }
}
