// The board's results, which this browser keeps.
import json
import storage
import ./rules/collection { Collection }
import ./rules/cord { Cord }
import ./rules/display { Display }

live slot = storage.slot("board", Collection {}, from_text: collection.salvage)
pub live board = Display(@slot.value)

pub fn hang(cord: Cord) {
  copy_if_damaged()
  @slot.change(it => it.hang(cord))
}

pub fn clear() {
  copy_if_damaged()
  @slot.set(Collection {})
}

// A save drops the entries that couldn't be read. The slot only makes this copy by itself if it
// could read none of the text. If there's no room for the copy, a new cord still hangs.
fn copy_if_damaged() {
  text = Storage.get(:local, "board") else return
  if json.try_decode<Collection>(text) is none { _ = Storage.set(:local, "board.unread", text) }
}
