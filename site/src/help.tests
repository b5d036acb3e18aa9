import test_tabs { css, open_tab }

with test_tabs

test "How it works explains the flaws, and lists the keys" {
  tab = open_tab("/")
  tab.click("How it works")
  expect tab.has_text(css("dialog"), "Hollow centers")
    and tab.has_text(css("dialog"), "Run off six")
  for topic in ["calls off a pressing", "Shapes and letters.", "Undo.", "The rack.", "The guide."] {
    expect tab.has_text(css("dialog"), topic)
  }

  tab.click("Close")
  expect tab.count(css("dialog")) == 0
}
