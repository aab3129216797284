// The lantern and its light, as they're painted.
import test_tabs { BrowserTab, TestColor, wait }
import ../helpers { be_refused, offer, set_out }
import ../pixels { color, footing, gaps, pressed, steps }

with test_tabs

// A walk's first crossing is as long as the first named one, so `color` suits it too.
fn set_out_in_stillness() -> BrowserTab {
  tab = set_out(size: :wide)
  tab.set_reduced_motion(true)
  wait(300ms)
  tab
}

test "the pool of light shrinks with the oil, and the path and the marks show in the dark" {
  set_time_limit(180s)
  tab = set_out_in_stillness()
  var lit = List<Int>()
  for refusals in [0, 7, 7, 1] {
    be_refused(tab, 1, times: refusals)
    wait(2s)
    lit.push(steps(tab, 205.0, pixel => pixel.r > 55).count(step => step > 0))
  }

  expect lit[0] > lit[1] > lit[2] > lit[3] and lit[3] == 0
  expect footing(tab) == [0, 2] and gaps(tab) == [1] and pressed(tab) == [0, 1, 2]

  // The top of each wall and roof is pale.
  heights = List.filled_by(19, i => 86.0 + 3.0 * F64(i))
  tops = List
    .filled_by(10, step => step)
    .filter(step => heights.any(height => color(tab, F64(step) - 0.25, height).r > 150))
  expect tops == [0, 2, 4, 6, 7, 9]
}

// Whether such a color shows between these heights, over a lantern that's held at this step.
fn is_over_lantern(
  tab: BrowserTab,
  step: Int,
  low: Int,
  high: Int,
  matches: fn(TestColor) -> Bool,
) -> Bool {
  List
    .filled_by((high - low) / 6, i => F64(low + 6 * i))
    .any(height => matches(color(tab, F64(step) + 0.48, height)))
}

test "a burnt drop rises, a gate's drops fall, and the last drop leaves smoke" {
  set_time_limit(180s)
  tab = set_out_in_stillness()
  be_refused(tab, 1, times: 14)
  for (time, shows) in [(500ms, true), (2s, false)] {
    wait(time)
    expect is_over_lantern(tab, 0, 190, 220, pixel => pixel.r > 200) == shows
  }

  goes_out = each(true, false)
  offer(tab, if goes_out { [4] } else { [2, 4, 3, 1] })
  wait(if goes_out { 2s } else { 1s })
  for shows in [true, false] {
    if goes_out {
      expect is_over_lantern(tab, 0, 185, 220, pixel => pixel.g > 70) == shows
    } else {
      expect is_over_lantern(tab, 10, 280, 366, pixel => pixel.r > pixel.b + 170) == shows
    }

    wait(if goes_out { 4s } else { 1s })
  }
}
