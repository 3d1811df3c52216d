import json
import test_tabs { BrowserTab, open_tab, wait }
import ./motion/specimens
import ./rules/collection { Collection }

pub fn open_page() -> BrowserTab {
  tab = open_tab("/")
  tab.set_frame_rate(20)
  tab
}

pub fn pull(tab: BrowserTab) {
  tab.click("Pull the ends apart")
  wait(7s)
}

// Hangs two figure-eights, and a row of three overhands, which isn't in the table.
pub fn stock_board(tab: BrowserTab) {
  var board = Collection {}
  board.hang(specimens.tie(:figure_eight))
  board.hang(specimens.tie(:figure_eight))
  board.hang(specimens.plaited([[3], [3], [3]]))
  tab.store(:local, "board", json.encode(board))
}
