// The board's results, which this browser keeps.
import storage
import ./rules/collection { Collection }
import ./rules/cord { Cord }
import ./rules/display { Display }

live slot = storage.slot("board", Collection {})
pub live board = Display(@slot.value)

pub fn hang(cord: Cord) { @slot.change(it => it.hang(cord)) }
pub fn clear() { @slot.set(Collection {}) }
