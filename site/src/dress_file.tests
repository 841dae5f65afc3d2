import ./grid { center_of, frame_width }
import ./lake { max_depth }
import ./patterns { Pattern }
import ./sample_files { forged_file, fullest_file, speck_entry, unsound_files }
import ./samples { at, sew_down, soaked, waxed_pendant }

test "a soaked dress reads back exactly, with its wax, loose thread and thread behind salt" {
  var lake = soaked(each(Pattern.gown, Pattern.kimono).sketch().to_dress(), max_depth, 600)
  _ = lake.drain()
  var dress = lake.dress
  for x in 0..frame_width { dress.sew(Point { x, y: 803 }) }
  sew_down(edit dress, 0, 0, 30)
  dress.sew(center_of(at(159, 199)))
  expect dress.cells.any(cell => cell is :salt(_, some(_)))

  kept = Keepsake("\"Frost\" \\ é\n👗", dress, lake.fallen)
  expect read(write(kept)) == kept
}

// People have files like this one, so it has to go on being read, and to mean the same.
const first_format = "Dress in the Salt Lake, format 1, check 2250922572\n"
  + `{"name":"Bud","fallen":7,"entries":[{"waxed":[644,108]},{"thread":[643,117]},`
  + `{"salt":[80,15,79,15,2,{"x":641,"y":122}]},{"salt":[79,15,79,15,2,null]}]}`

test "a file in the first format is read" {
  kept = read(if each(true, false) { first_format } else { first_format.replace("\n", "\r\n") })
  crystal = Crystal { left: 79, top: 15, size: 2 }
  expect (kept.name, kept.dress.salt, kept.fallen) == ("Bud", 2, 7)
  expect [at(80, 13), at(80, 14), at(80, 15), at(79, 15)].map(place => kept.dress.cells[place]) == [
    :waxed(Point { x: 644, y: 108 }),
    :thread(Point { x: 643, y: 117 }),
    :salt(crystal, Point { x: 641, y: 122 }),
    :salt(crystal, none),
  ]
}

test "a file that's cut short, or has any one character changed, is refused" {
  for i in 0..first_format.size {
    flaw: Flaw = if i < signature.size { :not_a_dress } else { :damaged }
    before = first_format.first_bytes(i)
    after = first_format.strip_prefix(first_format.first_bytes(i + 1)) else panic("it's a prefix")
    changed = if first_format[i] == '1' { "2" } else { "1" }
    for text in [before, "{before}{changed}{after}"] {
      _ = read(text) catch found {
        expect found == flaw
        continue
      }

      panic("it was accepted")
    }
  }
}

test "a well-formed file is refused if its salt or its counts break a rule" {
  for (text, flaw) in unsound_files() {
    _ = read(text) catch found {
      expect found == flaw
      continue
    }

    panic("it was accepted")
  }

  kept = read(fullest_file())
  expect (kept.dress.salt, kept.fallen) == (400, 9600)
}

test "nothing is repaired, whether it's out of the frame, on the hanger or listed twice" {
  extra = each(
    `{"thread":[-1,300]}`,
    `{"waxed":[300,9223372036854775807]}`,
    speck_entry(160, 61),
    speck_entry(80, 11),
    speck_entry(80, 61),
    speck_entry(80, 60),
    `{"salt":[79,61,79,61,1,{"x":4,"y":4}]}`,
    `{"salt":[79,61,90,61,1,null]}`,
  )
  expect read(forged_file(10, extras: [speck_entry(79, 61)])).dress.salt == 11
  file = forged_file(10, extras: [extra])
  expect json.try_decode<Listing>(unseal(file)) is not none
  expect read(file) fails :damaged
}

test "nor is a name trimmed or shortened" {
  expect read(forged_file(10, title: each("", " Drop", "a".repeat(41)))) fails :damaged
}

test "any entries are either refused or all there" (extras: List<Entry>, fallen: Int) {
  listing = Listing { name: "Drop", fallen, entries: entries_of(waxed_pendant(10)) + extras }
  kept = read(seal(json.encode(listing))) catch _ { return }
  expect kept.fallen == fallen
  for entry in extras { expect entries_of(kept.dress).has(entry) }
}
