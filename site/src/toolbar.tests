import test_tabs { role, wait }
import ./pages { open_with }
import ./samples { round_season }

with test_tabs

test "an icon button says what it does when the pointer rests on it" {
  tab = open_with(round_season())
  tab.press_in("Cut 1", "right")
  tab.hover("Undo")
  wait(2s)
  expect tab.texts(role(:tooltip)) == ["Undo"]
}
