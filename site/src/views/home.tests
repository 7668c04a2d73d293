import test_tabs { css, open_blank_tab, open_tab, role }
import ../fixtures { everything, move_of, shared_hosting }
import ../visits { open_at, open_plan }

with test_tabs

test "each example opens at a plan whose end has been worked out by hand" {
  (title, end) = each(
    ("The mail hangs from the website", "Mon, Mar 1, 2027 at 1:06 PM"),
    ("Everything moves", "Tue, Mar 2, 2027 at 9:06 AM"),
    ("There's no MX record", "Mon, Mar 1, 2027 at 3:06 PM"),
    ("The mail is elsewhere", "Mon, Mar 1, 2027 at 9:06 PM"),
  )
  tab = open_at("/")
  tab.click(title)
  expect tab.texts(css(".when")).last() == end
}

test "an old IPv6 address is removed along with the IPv4 one" {
  tab = open_tab("/")
  tab.click("Everything moves")
  expect tab.texts(css("del code")).has("harborvet.example 300 AAAA 2001:db8::44")
}

test "the first screen's picture shows mail going astray only without a plan" {
  tab = open_tab("/")
  expect tab.count(css(".node.new .astray")) == 2
  for scene in ["Today", "With a plan"] {
    tab.click(scene)
    expect tab.count(css(".astray")) == 0
  }

  expect tab.texts(css(".route")).has("rosa.example leads to New server")
}

test "the list of moves says what each is waiting for, and a deletion can be undone" {
  tab = open_plan(move_of(everything, shared_hosting()))
  tab.click("Shorten the lifetime of a.test")
  tab.click("Get the new server ready")
  tab.click("All moves")
  tab.type(role(:field, "Domain"), "b.test")
  tab.type("Customer's name", "Bea")
  tab.click("Start the interview")
  tab.click("All moves")
  rows: List<Text> = [
    "b.test Bea Finish the interview",
    "a.test Point a.test at the new server Mon, Mar 1, 2027 at 1:00 PM",
  ]
  expect tab.texts(css("tbody tr")) == rows

  tab.click("Delete b.test")
  expect tab.texts(css("tbody tr")) == rows[1..]
  tab.click("Undo")
  expect tab.texts(css("tbody tr")) == rows
  tab.click("b.test")
  expect tab.is_visible("Where is b.test?")
}

test "opening an example twice saves it once" {
  tab = open_tab("/")
  for _ in 0..2 {
    tab.click("Everything moves")
    tab.back()
  }

  expect tab.count(css("tbody tr")) == 1
}

test "saved moves that can't be read are reported, and the page still works" {
  tab = open_blank_tab()
  tab.store(:local, "moves", "not JSON")
  tab.visit("/")
  expect tab.is_visible("The moves that this browser had saved couldn't be read.")
  tab.click("Everything moves")
  expect tab.is_visible("Close the old account")
}
