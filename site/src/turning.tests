import test_tabs { BrowserTab, css, open_tab, wait }
import ./handling { angle_field, angle_slider }
import ./looking { drawn_seeds }
import ./reckoning { reckoned_families }

with test_tabs

table Control  | degrees: F64 {
  button       | 137.608
  field        | 148.0
  slider       | 152.8
  landmark     | 151.136
  wider_key    | 137.518
  narrower_key | 137.498
  drift        | 137.548
}

fn turn_with(tab: BrowserTab, control: Control) {
  match control {
    :button => tab.click("+0.1")
    :field => {
      tab.type(angle_field, "148")
      tab.press("enter")
    }
    :slider => tab.type(angle_slider, "152800")
    :landmark => tab.click("Rare")
    :wider_key => tab.press_in("Play", "w")
    :narrower_key => tab.press_in("Play", "n")
    :drift => {
      tab.click("Let it drift")
      wait(2s)
      tab.click("Let it drift")
    }
  }
}

const planted: List<Text> = ["C4", "F♯4", "a rest", "B♭3", "G5"]

// What's planted here isn't the first melody, the link's, or what the field says, so going back to
// any of those would show.
fn open_planted() -> BrowserTab {
  tab = open_tab("/?melody=D+E")
  tab.type("Melody", "C F# - Bb3 G5 ?")
  tab
}

fn expect_flower_at(tab: BrowserTab, degrees: F64) {
  wait(1s)  // This lets the address catch up.
  expect tab.value(angle_field) == "{degrees.to_fixed(3)}°"
  expect tab.value("Melody") == "C F# - Bb3 G5 ?"
  expect tab.texts(css(".family")) == reckoned_families(degrees).map(family => "{family}")
  drawn = drawn_seeds(tab)
  expect drawn.map(seed => seed.note) == List.filled_by(400, seed => planted[seed % 5])
  for number, seed in drawn {
    (distance, turn) = ((F64(number) + 0.5).sqrt(), (F64(number) * degrees).to_radians())

    // The picture rounds to hundredths.
    expect (seed.point.x - distance * turn.cos()).hypot(seed.point.y - distance * turn.sin()) < 0.01
  }
}

test "each control moves the seeds and recounts the spirals, and every seed keeps its note" {
  control = Control.all[each(0..Control.all.size)]
  tab = open_planted()
  turn_with(tab, control)
  expect_flower_at(tab, control.degrees)
}

test "a drag does the same, whether it's finished or interrupted" {
  tab = open_planted()
  tab.finger_down(css(".head"), 15.0, 0.0)
  tab.finger_move(css(".head"), 0.0, 15.0)
  expect_flower_at(tab, 137.908)
  is_finished = each(true, false)
  if is_finished { tab.finger_up() } else { tab.cancel_touch() }
  expect_flower_at(tab, if is_finished { 137.908 } else { 137.508 })
}

test "the angle drifts until someone takes it in hand" {
  tab = open_tab("/")
  tab.click("Let it drift")
  wait(1s)
  expect tab.value(angle_field) == "137.528°"
  (control, final) =
    each(("+0.01", "137.538°"), (angle_field, "137.528°"), ("Let it drift", "137.528°"))
  tab.click(control)
  wait(1s)
  expect tab.value(angle_field) == final and not tab.is_checked("Let it drift")
}

test "every seed keeps its note where a drift turns back" {
  tab = open_tab("/?melody=C+D+E&angle=179.995")
  tab.click("Let it drift")
  wait(1s)
  expect tab.value(angle_field) == "179.985°" and tab.value("Melody") == "C D E"
  notes: List<Text> = ["C4", "D4", "E4"]
  expect drawn_seeds(tab).map(seed => seed.note) == List.filled_by(400, seed => notes[seed % 3])
}
