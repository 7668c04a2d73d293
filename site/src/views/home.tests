import test_tabs { css, open_blank_tab, open_tab }

with test_tabs

test "each example opens at a plan whose end has been worked out by hand" {
  (title, end) = each(
    ("The mail hangs from the website", "Mon, Mar 1, 2027 at 1:06 PM"),
    ("Everything moves", "Tue, Mar 2, 2027 at 9:06 AM"),
    ("There's no MX record", "Mon, Mar 1, 2027 at 3:06 PM"),
    ("The mail is elsewhere", "Mon, Mar 1, 2027 at 9:06 PM"),
  )
  tab = open_blank_tab()
  tab.set_time_zone("UTC")
  tab.visit("/")
  tab.click(title)
  expect tab.texts(css(".when")).last() == end
}

test "an old IPv6 address is removed along with the IPv4 one" {
  tab = open_tab("/")
  tab.click("Everything moves")
  expect tab.texts(css("del code")).has("harborvet.example 300 AAAA 2001:db8::44")
}

test "the picture shows mail going astray only without a plan" {
  tab = open_tab("/")
  expect tab.count(css(".node.new .astray")) == 2
  for scene in ["Today", "With a plan"] {
    tab.click(scene)
    expect tab.count(css(".astray")) == 0
  }

  expect tab.texts(css(".route")).has("rosa.example leads to New server")
}
