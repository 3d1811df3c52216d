// The board's results, which this browser keeps, and the cord in the pocket, which this tab keeps.
import json
import storage
import ./motion/scene { Snapshot }
import ./rules/collection { Collection }
import ./rules/cord { Cord }
import ./rules/display { Display }

live slot = storage.slot("board", Collection {}, from_text: collection.salvage)
pub live board = Display(@slot.value)

pub fn hang(cord: Cord) {
  copy_if_damaged()
  @slot.change(it => it.hang(cord))
}

pub fn clear() {
  copy_if_damaged()
  @slot.set(Collection {})
}

// A save drops the entries that couldn't be read. The slot only makes this copy by itself if it
// could read none of the text. If there's no room for the copy, a new cord still hangs.
fn copy_if_damaged() {
  text = Storage.get(:local, "board") else return
  if json.try_decode<Collection>(text) is none { _ = Storage.set(:local, "board.unread", text) }
}

pub fn kept_cord() -> Snapshot? {
  json.try_decode<Snapshot>(try Storage.get(:session, "pocket"))
}

// If the browser refuses, the page carries on, and a reload finds the last shape that it took.
pub fn keep_cord(snapshot: Snapshot) { _ = Storage.set(:session, "pocket", json.encode(snapshot)) }

// This removes the key, which works even when storage is full.
pub fn forget_cord() { _ = Storage.set(:session, "pocket", none) }
