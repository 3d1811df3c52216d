// What a person can be in the middle of, for the page tests that interrupt them.
import test_tabs { BrowserTab, wait }
import vectors { vec3 }
import ./motion/pocket
import ./rules/space { Vector }
import ./helpers { canvas, point }

// Every way that a cord can be while it's not yet on the board.
pub type Activity =
  | resting
  | settling
  | led_by_key
  | led_by_pointer
  | waggled
  | shaken
  | being_pulled

// Starts an activity on a cord that has just been woven along the dotted line.
pub fn begin(tab: BrowserTab, activity: Activity) {
  match activity {
    :resting => wait(5s)
    :settling => {}
    :led_by_key => {
      tab.focus(canvas())
      tab.key_down("down")
    }
    :led_by_pointer => start_drag(tab, pocket.first_lesson[pocket.first_lesson.size - 1])
    :waggled => start_drag(tab, vec3(-150, -100, 0))
    :shaken => tab.click("Shake the pocket")
    :being_pulled => tab.click("Pull the ends apart")
  }
}

fn start_drag(tab: BrowserTab, from: Vector) {
  point(tab, from)
  tab.pointer_down()
  point(tab, vec3(200, 130, 0))
}

pub fn let_go(tab: BrowserTab, activity: Activity) {
  if activity == :led_by_key { tab.key_up("down") }
  if activity is :led_by_pointer | :waggled { tab.pointer_up() }
}
