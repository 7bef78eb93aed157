// The dialog that explains the field.
import test_tabs { css, open_tab }

with test_tabs

test "the help opens and closes" {
  tab = open_tab("/")
  tab.press("?")
  expect tab.is_visible("Drag a trail to another hand.")
  expect tab.is_visible("Longer pattern") and tab.is_visible("Next beats")
  expect tab.is_visible("Double-click or double-tap a trail") and tab.is_visible("Spread the part")
  tab.click("Close")
  expect not tab.is_visible("Drag a trail to another hand.")
}

test "the help opens at its top in a window that's too short for it" {
  tab = open_tab("/")
  tab.resize(740, 360)
  tab.press("?")
  expect tab.bounding_box(css("dialog h2")).y >= 0.0
}
