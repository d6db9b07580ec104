import test_tabs { css, open_tab }
import ./page_fixtures { open_small }

test "an unknown address leads back to the losses" with test_tabs {
  tab = open_tab("/nowhere")
  tab.click("See the losses")
  expect tab.texts(css("h1")) == ["Where you sell below cost"]
}

const screens: List<Text> = [
  "/", "/overlay", "/lookup?number=447624123456", "/proposals", "/lists", "/lists/1",
]

test "every screen fits a phone" with test_tabs {
  set_time_limit(120s)
  tab = open_tab("/")
  tab.resize(360, 740)
  for address in screens {
    tab.visit(address)
    expect not tab.overflows_horizontally(css("html"))
  }
}

test "clicking and typing at random breaks nothing" with test_tabs {
  set_time_limit(120s)
  open_tab(each(screens)).run_random_steps(25)
}

test "each number in a table is found by searching for it as it's shown" with test_tabs {
  tab = open_small(each("/", "/lists/1"))
  numbers = css("tbody .digits")
  expect tab.count(numbers) >= 5
  for shown in tab.texts(numbers) {
    tab.type("Search", shown)
    expect tab.texts(numbers).has(shown)
  }
}
