import test_tabs { css, open_tab }

test "an unknown address leads back to the losses" with test_tabs {
  tab = open_tab("/nowhere")
  tab.click("See the losses")
  expect tab.texts(css("h1")) == ["Where you sell below cost"]
}
