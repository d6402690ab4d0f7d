// Opens the page and works its controls, for tests to share.
import test_tabs { BrowserTab, css, open_blank_tab, open_tab }
import ./listening { chromatic }
import ./seeds { Point }

pub const angle_field = "Angle in degrees"
pub const angle_slider = "Sweep the angle"

// Opens a link with the chromatic melody, so that a pitch tells which seed was played. A low frame
// rate makes a long wait quick.
pub fn open_chromatic(rest_of_link: Str) -> BrowserTab {
  tab = open_tab("/?melody={chromatic}&{rest_of_link}")
  tab.set_frame_rate(4)
  tab
}

// At a tempo of 200, half a beat takes 0.15 seconds.
pub fn open_players(
  players: Str,
  tempo: Int = 200,
  angle: Str = "137.508",
  rhythm: Str = "steady",
  phrase: Str = "full",
) -> BrowserTab {
  open_chromatic("arms={players}&tempo={tempo}&angle={angle}&rhythm={rhythm}&phrase={phrase}")
}

pub fn open_touch_screen(width: Int, height: Int) -> BrowserTab {
  tab = open_blank_tab()
  tab.add_touch_screen()
  tab.resize(width, height)
  tab.visit("/")
  tab
}

pub fn paste_over(tab: BrowserTab, text: Str) {
  tab.press_in("Melody", "ctrl+a")
  tab.paste("Melody", text)
}

pub type Hand = mouse | finger

pub fn take_hold(tab: BrowserTab, hand: Hand) {
  match hand {
    :mouse => {
      tab.point_at(css(".head"), 19.0, 0.0)
      tab.pointer_down()
    }
    :finger => tab.finger_down(css(".head"), 19.0, 0.0)
  }
}

// The seed in hand is about the 361st, so 24° adds 0.066° to the angle.
pub fn drag_to(tab: BrowserTab, hand: Hand, degrees: F64) {
  Point { x, y } = seeds.polar(19.0, degrees)
  match hand {
    :mouse => tab.point_at(css(".head"), x, y)
    :finger => tab.finger_move(css(".head"), x, y)
  }
}

pub fn let_go(tab: BrowserTab, hand: Hand) {
  match hand {
    :mouse => tab.pointer_up()
    :finger => tab.finger_up()
  }
}

// Types a melody and presses a preset, which puts that melody under "Your melodies".
pub fn type_and_replace(tab: BrowserTab, text: Str, preset: Str) {
  tab.type("Melody", text)
  tab.click(preset)
}
