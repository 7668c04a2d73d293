import test_tabs { css, role }
import ../fixtures { move_of, only_website, shared_hosting }
import ../visits {
  open_plan, address_field, begin, give, give_destination, give_shared_hosting, new_server_field,
}

with test_tabs

test "each pace says how long both servers would run" {
  tab = begin()
  give_shared_hosting(tab)
  give_destination(tab)
  expect tab.texts(css(".paces .overlap"))
    == ["Both servers run for 5 minutes", "Both servers run for 2 hours"]
  tab.type("Shortened lifetime", "15 minutes")
  expect tab.has_text(css(".paces [aria-pressed=true]"), "run for 15 minutes")
}

test "the new address can't be half typed, or be the old one" {
  tab = begin()
  give_shared_hosting(tab)
  give_destination(tab)
  tab.type(new_server_field, "203.0.113.")
  tab.press("enter")
  expect tab.is_visible("“203.0.113.” isn't an IP address.")
  expect tab.texts(css(".blocked")) == ["The new server's address is still needed."]
  tab.type(new_server_field, "192.0.2.10")
  expect tab.has_text(css(".blocked"), "where lookups for the website end already")
}

test "a plan that adds records asks about a spare name, and about missing ones" {
  tab = begin()
  tab.click("Website with www: Not used")
  tab.click("Mail apps: Not used")
  tab.click("Next: Records")
  give(tab, address_field, "192.0.2.10", "60")
  tab.click("There's none")
  tab.click("Save record")
  give_destination(tab)
  for typed in ["Post", "two words"] {
    tab.type("A spare name for the mail server", typed)
    tab.press("enter")
  }

  expect tab.value("A spare name for the mail server") == "post"
  tab.type("How long “no such record” is remembered", "1800")
  tab.press("enter")
  tab.reload()
  expect tab.value("How long “no such record” is remembered") == "30 minutes"
}

test "the chosen pace is the plan's" {
  tab = open_plan(move_of(only_website, shared_hosting()))
  tab.click("New server")
  expect tab.texts(css(".paces .until"))
    == ["until Mon, Mar 1, 2027 at 1:06 PM", "until Mon, Mar 1, 2027 at 1:01 PM"]
  tab.click(css(".paces button:last-child"))
  tab.click("Next: Plan")
  expect tab.texts(css(".switch, .overlap"))
    == ["Mon, Mar 1, 2027 at 11:01 AM", "for 2 hours from then"]
  expect not tab.is_visible("Not before")
}
