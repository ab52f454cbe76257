// The studio's own scans of its panels. They're too large for the series' slot, so each is stored
// as a file, and a panel has only its id. None is ever deleted, since Undo may want it back.
import json { Json }
import widgets/toasts
import ./rules/edits
import ./rules/series { Id }
import ./studio

const formats: List<Text> = ["image/png", "image/jpeg", "image/webp", "image/gif", "image/avif"]

// A picture as it travels in a series file.
pub data Packed { content_type: Text, bytes: List<u8> }
pub Packed is Json

fn key_of(id: Str) -> Text { "pictures/{id}" }

pub fn load(id: Str) -> File? {
  if await Storage.get_file(key_of(id)) is :found(file) { file } else { none }
}

pub action attach(panel: Id, file: File) {
  queue if running

  if not formats.has(Files.content_type(file)) {
    return toasts.show("Choose a PNG, JPEG, WebP, GIF or AVIF picture.", kind: :error)
  }

  id = studio.new_id()
  if not await Storage.set_file(key_of(id), file) {
    return toasts.show("This browser couldn't store the picture.", kind: :error)
  }

  studio.change(series => edits.set_picture(edit series, panel, id))
}

pub fn pack(id: Str) -> Packed? {
  file = try await load(id)
  Packed { content_type: Files.content_type(file), bytes: try await Files.read_bytes(file) }
}

// Returns false if it isn't a picture, or there's no room for it.
pub fn unpack(id: Str, packed: Packed) -> Bool {
  if not formats.has(packed.content_type) { return false }
  await Storage.set_file(key_of(id), Files.from_bytes(id, packed.content_type, packed.bytes))
}
