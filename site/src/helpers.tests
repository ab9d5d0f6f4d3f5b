// What the page tests share.
import test_tabs { BrowserTab, css }

pub fn placement_of(tab: BrowserTab, name: Str) -> Text {
  tab.attribute(css("[data-piece='{name}'] > g"), "transform") else panic("it isn't drawn")
}
