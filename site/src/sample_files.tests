// The files of kept dresses that tests share, both sound and unsound.
import crc
import json
import ./cell { Crystal }
import ./dress { Dress }
import ./dress_file
import ./flaw { Flaw }
import ./grid { column_of, places_where, row_of }
import ./keepsake { Keepsake }
import ./name { Name }
import ./patterns { Pattern }
import ./samples { waxed_pendant }

pub fn dress_text(title: Str, dress: Dress, fallen: Int = 0) -> Text {
  dress_file.write(Keepsake(Name(title), dress, fallen))
}

pub fn pendant_file(specks: Int, title: Str) -> Text { dress_text(title, waxed_pendant(specks)) }

pub fn fullest_file() -> Text { dress_text("Drop", waxed_pendant(400), fallen: 9600) }

// A kimono that's wearing every speck, with each of these names.
pub fn heavy_files(titles: [Text]) -> List<Text> {
  var dress = Pattern.kimono.sketch().to_dress()
  while dress.salt < 10_000 {
    for place in places_where(place => dress.can_grow(place)) {
      crystal = Crystal { left: column_of(place) / 4 * 4, top: row_of(place) / 4 * 4, size: 4 }
      if dress.salt < 10_000 { expect dress.grow(place, crystal) }
    }
  }

  var kept = Keepsake("Heavy", dress, 0)
  titles.map(title => {
    kept.rename(Name(title))
    dress_file.write(kept)
  })
}

// A well-formed file of a waxed pendant, which needn't make sense. Any extra entries are in JSON.
pub fn forged_file(specks: Int, fallen: Int = 0, extras: [Text] = [], title: Str = "Drop") -> Text {
  sound = pendant_file(specks, "Drop")
  pendant = sound.cut('[').1?.strip_suffix("]}") else panic("it should end with its entries")
  entries = ([Text(pendant)] + extras).join(",")
  body = "\{\"name\":{json.encode(Text(title))},\"fallen\":{fallen},\"entries\":[{entries}]}"
  "{dress_file.signature}{crc.crc32(0, body)}\n{body}"
}

pub fn speck_entry(column: Int, row: Int) -> Text {
  "\{\"salt\":[{column},{row},{column},{row},1,null]}"
}

pub fn unsound_files() -> List<(Text, Flaw)> {
  [
    (forged_file(10, extras: [speck_entry(81, 30)]), :salt_on_wax),
    (forged_file(10, extras: [speck_entry(20, 150)]), :unheld_salt),
    // This is a 401st speck on the one thread.
    (forged_file(400, extras: [speck_entry(80, 101)]), :unheld_salt),
    (forged_file(400, fallen: 9601), :bad_counts),
    (forged_file(10, fallen: -1), :bad_counts),
  ]
}
