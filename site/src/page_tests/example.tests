// The example in README.md, step by step.
import test_tabs { wait }
import ../arc { Grip }
import ../helpers/patterns { front_hand, passing }
import ../helpers/pointers { hold, point_at_throw }
import ../helpers/screens { canvas }
import ../helpers/tabs {
  caption, has_circuits, kept_throws, marked, notices, open, part, reload, spread_to_60,
}
import ../pattern { Pattern }

with test_tabs

test "the README's example runs as shown, from a first visit" {
  set_time_limit(10m)
  tab = open()
  tab.click("Solo")
  wait(10s)
  expect has_circuits(tab, 330)
  tab.click("Length 4")

  point_at_throw(tab, Pattern.cascade(4), front_hand)
  expect part(tab) == ["3 3 3 3"] and marked(tab) == ["3"]
  expect caption(tab) == ["A throw of 3 beats, on a circuit of 4 throws and 3 clubs."]

  // Hand 209 is the far hand of the neighbor on the right.
  expect Grip.of(211).center.x < Grip.of(208).center.x < Grip.of(209).center.x
  hold(tab, Pattern.cascade(4), front_hand, 209)
  expect part(tab) == ["3p 3 3 3"] and marked(tab) == ["3p"]
  expect caption(tab)
    == ["Join two circuits with a throw of 3 beats. The club that was due here keeps its 3 beats."]
  tab.pointer_up()
  expect has_circuits(tab, 329)

  point_at_throw(tab, passing(4, 4), front_hand)
  tab.double_click(canvas)
  expect notices(tab) == [spread_to_60] and has_circuits(tab, 271)
  expect caption(tab) == ["A throw of 3 beats, on a circuit of 240 throws and 180 clubs."]

  reload(tab)
  expect has_circuits(tab, 271) and kept_throws(tab).count(throw => throw.is_pass()) == 60
}
