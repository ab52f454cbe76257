// The studio's own scans of its panels. They're too large for the series' slot, so each is stored
// as a file, and a panel has only its id. None is ever changed or deleted, since Undo may want it
// back.
import crc
import json { Json }
import widgets/toasts
import ./rules/art_edits
import ./rules/series { Id }
import ./studio

// Browsers already have scans under this, so it can't be renamed.
const prefix = "pictures/"
const formats: List<Text> = ["image/png", "image/jpeg", "image/webp", "image/gif", "image/avif"]

// A scan as it travels in a series file.
pub data Packed { content_type: Text, bytes: List<u8> }
pub Packed is Json

fn key_of(id: Str) -> Text { "{prefix}{id}" }

pub fn load(id: Str) -> File? {
  if await Storage.get_file(key_of(id)) is :found(file) { file } else { none }
}

// Returns false if the id may be taken, or there's no room.
fn store(id: Str, file: File) -> Bool {
  claim before Storage.set_file(key, _) { last Storage.get_file(key) returned :missing }

  key = key_of(id)
  await Storage.get_file(key) is :missing and await Storage.set_file(key, file)
}

pub action attach(panel: Id, file: File) {
  queue if running

  if not formats.has(Files.content_type(file)) {
    return toasts.show("Choose a PNG, JPEG, WebP, GIF or AVIF picture.", kind: :error)
  }

  id = studio.new_id()
  if not await store(id, file) {
    return toasts.show("This browser couldn't store the picture.", kind: :error)
  }

  studio.change(series => art_edits.set_scan(edit series, panel, id))
}

pub fn pack(id: Str) -> Packed? {
  file = try await load(id)
  Packed { content_type: Files.content_type(file), bytes: try await Files.read_bytes(file) }
}

// The scans that this browser had when a file began to open. Any whose checksum has been needed
// has that too. `named` has the ids of the series that's being replaced, even if it lacks a scan.
pub type Shelf { files: Map<Id, File>, checksums: Map<Id, u32> = Map(), named: Set<Id> }

pub fn shelf(take named: Set<Id>) -> Shelf {
  stored = await Storage.files(prefix) else []
  Shelf { files: Map.of(stored, ((key, file)) => (Text(key[prefix.size..]), file)), named }
}

// Returns the id that a file's scan has in this browser, which is the file's own if that's free.
// It's none if its format isn't one of those above, or there's no room for it.
pub fn unpack(edit shelf: Shelf, id: Str, packed: Packed) -> Id? {
  if not formats.has(packed.content_type) { return none }
  if await find_copy(edit shelf, id, packed) is some(found) { return found }
  file = Files.from_bytes(id, packed.content_type, packed.bytes)
  if not shelf.named.has(id) and await store(id, file) { return Text(id) }
  fresh = studio.new_id()
  if await store(fresh, file) { fresh } else { none }
}

// A scan can come back from another browser under a new id. The checksums save comparing each with
// each, when many are the same size.
fn find_copy(edit shelf: Shelf, id: Str, packed: Packed) -> Id? {
  if shelf.files.get(id) is some(file) and await holds(file, packed) { return Text(id) }
  alike = shelf.files.filter((_, file) => Files.size(file) == packed.bytes.size)
  if alike.is_empty() { return none }

  checksum = crc.crc32(0, packed.bytes)
  for other, file in alike {
    if not shelf.checksums.has(other) {
      shelf.checksums[other] = crc.crc32(0, await Files.read_bytes(file) else continue)
    }

    if shelf.checksums[other] == checksum and await holds(file, packed) { return other }
  }

  none
}

fn holds(file: File, packed: Packed) -> Bool {
  Files.content_type(file) == packed.content_type and await Files.read_bytes(file) == packed.bytes
}
