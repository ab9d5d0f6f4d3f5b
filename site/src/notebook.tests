import test_tabs { css }
import ./helpers { flick, two_friends }

with test_tabs

// test/bell.py sees that the warning is red and bold.
test "the countdown to the bell turns into a warning for the last four flicks" {
  tab = two_friends()
  for left in reverse 1..=23 {
    flick(tab, if left % 2 == 1 { "Red HB" } else { "Blue HB" }, 1)
    noun = if left == 1 { "flick" } else { "flicks" }
    expect tab.texts(css(".bell p")) == ["{left} {noun} until the bell"]
    expect tab.count(css(".bell.soon")) == Int(left < 5)
  }
}
