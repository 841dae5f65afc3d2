// The kept dresses, which all tabs share. Each is a stored file of its own, under a key that no
// other has had, so adding one never writes over another.
import browser
import page
import widgets/toasts
import ./dress_file
import ./keepsake { Keepsake }
import ./name

// A key is this, the dress's turn in the order of adding, and then a random part.
const folder = "wardrobe/"
const turn_digits = 12

fn turn_of(key: Str) -> Int? {
  (try key.strip_prefix(folder)).first_bytes(turn_digits).parse_digits(10)
}

// Returns true once the dress is on disk.
fn store_new(kept: Keepsake) -> Bool {
  stored = await Storage.files(folder) else return false
  turn = (stored.filter_map(((key, _)) => turn_of(key)).max() else 0) + 1
  await Storage.set_file("{folder}{turn.zero_pad(turn_digits)}-{page.uuid()}", file_of(kept))
}

fn file_of(kept: Keepsake) -> File { File([dress_file.write(kept)], "{kept.name}.dress") }

pub fn report_failure(text: Str) { toasts.show(text, kind: :error, duration: 15s) }

pub action keep(kept: Keepsake) {
  queue if running

  if await store_new(kept) {
    toasts.show("“{kept.name}” is kept in the wardrobe.", kind: :success)
  } else {
    report_failure("“{kept.name}” wasn't kept. This browser wouldn't store it, and may be full.")
  }
}

pub fn name_to_offer() -> Text {
  var taken = List<Text>()
  for (_, file) in await Storage.files(folder) else [] {
    text = await Files.read_text(file) else continue
    if dress_file.name_in(text) is some(found) { taken.push(found) }
  }

  name.first_free(taken)
}
