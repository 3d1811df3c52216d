// The board's results, which this browser keeps, and the cord in the pocket, which this tab keeps.
import json
import storage
import ./motion/snapshot { Snapshot }
import ./rules/collection { Collection }
import ./rules/cord { Cord }
import ./rules/display { Checked, Display }

live slot = storage.slot("board", Collection {}, from_text: collection.salvage)
pub live board = Display(@slot.value, known: @checked)

// Without these, every pull would freeze the page while the whole board was checked again.
var checked: List<Checked> = []

task remember_checks {
  restart on @board

  @checked = @board.checked
}

pub fn hang(cord: Cord) { keeping_unread(() => @slot.change(it => it.hang(cord))) }
pub fn clear() { keeping_unread(() => @slot.set(Collection {})) }

// A save drops the entries that couldn't be read, and the slot only keeps a copy under this key if
// it could read none of the text. The copy comes last, so that it can't take a good cord's room.
fn keeping_unread(save: fn()) {
  before = Storage.get(:local, "board")
  save()
  if before is some(text) and json.try_decode<Collection>(text) is none {
    _ = Storage.set(:local, "board.unread", text)
  }
}

pub fn kept_cord() -> Snapshot? {
  json.try_decode<Snapshot>(try Storage.get(:session, "pocket"))
}

// If the browser refuses, the page carries on, and a reload finds the last shape it stored.
pub fn keep_cord(snapshot: Snapshot) { _ = Storage.set(:session, "pocket", json.encode(snapshot)) }

// This removes the key, which works even when storage is full.
pub fn forget_cord() { _ = Storage.set(:session, "pocket", none) }
