// The kept dresses, which all tabs share. Each is a stored file of its own, under a key that no
// other has had, so adding one never writes over another.
import browser
import page
import storage
import widgets/dialog
import widgets/toasts
import ./dress_file
import ./flaw { Flaw }
import ./keepsake { Keepsake }
import ./name { Name }

// A key is this, the dress's turn in the order of adding, and then a random part.
const folder = "wardrobe/"
const turn_digits = 12

pub type Contents = unread | unreadable | readable(Frozen<Keepsake>)

// `text` is what its contents were read from.
pub data Card { key id: Text, text: Text = "", contents: Contents = :unread }

pub var is_open = false
pub var is_unavailable = false

// The latest added comes first. These are none until the wardrobe is first opened.
pub var cards: List<Card>? = none

// How many changes this tab has made or heard of.
var changes = 0
live other_tabs = storage.watch(folder, on.outside_change: @changes += 1)

pub fn open() { @is_open = true }

pub fn close() { @is_open = false }

// Nothing is read while it's closed, so a full wardrobe doesn't slow the start or a soak.
task follow_the_store {
  run while @is_open
  restart on @changes

  loop {
    await read_cards()

    // A tab that was frozen may not have heard of a change.
    await Window.wait_for(["visibilitychange"])
  }
}

fn read_cards() {
  found = await Storage.files(folder)
  @is_unavailable = found is none
  stored = (found else return).reversed()
  known = @cards else []
  @cards = stored.map(((id, _)) => known.first_where(card => card.id == id) else Card { id })

  for i, (_, file) in stored {
    text = await Files.read_text(file) else ""
    if edit @cards is some(all) and (all[i].contents is :unread or all[i].text != text) {
      all[i].contents = contents_of(text)
      all[i].text = text
    }
  }
}

fn contents_of(text: Str) -> Contents {
  kept = dress_file.read(text) catch _ { return :unreadable }
  :readable(Frozen.of(kept))
}

fn turn_of(key: Str) -> Int? {
  (try key.strip_prefix(folder)).first_bytes(turn_digits).parse_digits(10)
}

// Returns true once the dress is on disk.
fn store_new(kept: Keepsake) -> Bool {
  claim never uses Storage.set except [Storage.set_file]
  claim result == Storage.set_file returned true
  claim before Storage.set_file(_, file) {
    last file_of(stored) returned made and stored == kept and file == made
  }

  stored = await Storage.files(folder) else return false
  turn = (stored.filter_map(((key, _)) => turn_of(key)).max() else 0) + 1
  await Storage.set_file("{folder}{turn.zero_pad(turn_digits)}-{page.uuid()}", file_of(kept))
}

fn file_of(kept: Keepsake) -> File { File([dress_file.write(kept)], "{kept.name}.dress") }

pub fn report_failure(text: Str) { toasts.show(text, kind: :error, duration: 15s) }

pub action keep(kept: Keepsake) {
  queue if running

  claim before toasts.show(_, kind, _) { kind == :error or last store_new(kept) returned true }

  if await store_new(kept) {
    @changes += 1
    toasts.show("“{kept.name}” is kept in the wardrobe.", kind: :success)
  } else {
    report_failure("“{kept.name}” wasn't kept. This browser wouldn't store it, and may be full.")
  }
}

pub fn save_as_file(kept: Keepsake) { Files.download(file_of(kept)) }

pub action add_from_file(file: File) {
  queue if running

  kept = await read_file(file) catch flaw {
    return report_failure("That file wasn't added, because {flaw.reason}.")
  }

  keep(kept)
}

// A long film that's chosen by mistake is refused by its first line, without reading the rest.
fn read_file(file: File) -> Keepsake {
  // An editor may have put a byte-order mark, of three bytes, in front.
  start = await Files.read_text(Files.slice(file, 0, dress_file.signature.size + 3))
  if not (start else "").starts_with(dress_file.signature) { fail Flaw.not_a_dress }
  dress_file.read(await Files.read_text(file) else fail Flaw.damaged)
}

// Each stored file is named after its dress, so none has to be read.
pub fn name_to_offer() -> Text {
  stored = await Storage.files(folder) else []
  name.first_free(stored.map(((_, file)) => Text(Files.name(file).cut_last('.').0)))
}

// Returns true once the new name is on disk. A dress that another tab has removed stays removed.
fn store_name(id: Str, kept: Keepsake, title: Name) -> Bool {
  claim never uses Storage.set except [Storage.set_file]
  claim before Storage.set_file(key, _) {
    key == id and last Storage.get_file(id) returned :found(_)
  }

  claim before Storage.set_file(_, file) {
    last file_of(stored) returned made
      and file == made
      and stored.name == title
      and stored.dress == kept.dress
      and stored.fallen == kept.fallen
  }

  var renamed = copy kept
  renamed.rename(title)
  file = file_of(renamed)
  await Storage.get_file(id) is :found(_) and await Storage.set_file(id, file)
}

pub action rename(id: Text, kept: Frozen<Keepsake>, title: Name) {
  queue if running

  if not await store_name(id, kept.value, title) {
    report_failure("“{kept.name}” wasn't renamed. It has been removed, or this browser is full.")
  }

  @changes += 1
}

fn erase(id: Str) -> Bool {
  claim never uses Storage.set except [Storage.set_file]

  await Storage.set_file(id, none)
}

// `title` is what to call the dress in the question.
pub action remove(id: Text, title: Text) {
  overlap if running

  detail = "Undo can't bring it back. The dress on the hanger stays."
  is_sure = await dialog.confirm(
    "Remove {title}?",
    detail: detail,
    accept: "Remove it",
    is_destructive: true,
  )
  if not is_sure { return }
  if not await erase(id) { report_failure("This browser wouldn't remove {title}.") }
  @changes += 1
}
