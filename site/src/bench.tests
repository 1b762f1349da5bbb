// Interviews that ask for a size that a spare was put in the drawer without.
import test_tabs { BrowserTab }
import ./steps { describe, enter, heading, open_with_blanks }

with test_tabs

// The movement's own jewel leaves this staff 4 µm of side shake, and it takes a hole of 100 to 112.
fn describe_tight_staff(tab: BrowserTab) {
  describe(tab, "Upper pivot diameter", "95", "Plated")
  enter(tab, "99")
}

test "a blank spare that could save a staff is asked about" {
  tab = open_with_blanks("Upper jewel", ["NEW"])
  describe_tight_staff(tab)
  expect heading(tab) == "Measure the upper jewel hole of spare NEW"
}
