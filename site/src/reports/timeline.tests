import test_tabs { BrowserTab, css }
import ../browsing { busy_book, open_book }

fn bar(tab: BrowserTab, selector: Str) -> Text {
  target = css(".timeline {selector} rect")
  "{tab.attribute(target, "x") else "?"} {tab.attribute(target, "width") else "?"}"
}

test "the window and the runs are drawn against the hours" with test_tabs {
  tab = open_book(busy_book(), address: "/?report=1")
  tab.click("Reject 2, Trucks")
  expect tab.texts(css(".timeline .hour")) == ["9 pm", "10 pm", "11 pm", "12 am"]
  expect bar(tab, ".window") == "33.3% 33.4%"
  expect bar(tab, ".mark-lead") == "33.3% 66.7%"
  expect bar(tab, ".mark-rejected") == "0% 44.4%"
}
