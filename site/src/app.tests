import test_tabs { BrowserTab, css, open_tab, role }
import ./fixtures { everything, move_of, only_website, shared_hosting }
import ./visits { begin, copy_link, give_destination, heading, open_at, open_plan, paste_more }

with test_tabs

fn fates(tab: BrowserTab) -> List<Text> { tab.texts(css(".services [aria-pressed=true]")) }

test "the move in README.md runs as it's shown there" {
  tab = open_at("/")
  tab.type("Domain", "rosa.test")
  tab.click("Start the interview")
  tab.click("Next: Records")
  paste_more(tab, "$TTL 14400\n@ A 192.0.2.10\nwww CNAME @\nmail CNAME @\n@ 7200 MX 10 @")
  expect tab.has_text(css(".finding.harm"), "is also the way to incoming mail")
  give_destination(tab)
  tab.click("Next: Plan")
  expect heading(tab) == "Keep it open: it holds incoming mail and the mail apps"
  expect tab.texts(css(".wait b, .when, .headline, ins code")) == [
    "Now",
    "Shorten the lifetime of rosa.test",
    "rosa.test 300 A 192.0.2.10",
    "Give mail.rosa.test an address of its own",
    "mail.rosa.test 14400 A 192.0.2.10",
    "Point the MX record at a name that's staying",
    "rosa.test 7200 MX 10 mail.rosa.test",
    "Get the new server ready",
    "Wait 4 hours",
    "Mon, Mar 1, 2027 at 1:01 PM",
    "Point rosa.test at the new server",
    "rosa.test 300 A 203.0.113.80",
    "Wait 5 minutes",
    "Mon, Mar 1, 2027 at 1:06 PM",
    "Copy across whatever reached the old server late",
    "Restore the lifetime of rosa.test",
    "rosa.test 14400 A 203.0.113.80",
    "Turn off the website at the old host",
  ]
}

test "a move begins from whatever the customer calls her domain, and is kept" {
  tab = begin(domain: "https://www.Bakery.test/menu")
  expect tab.texts(css("h1")) == ["bakery.test"]
  tab.click("Website: Not used")
  tab.reload()
  expect fates(tab) == ["Not used", "Not used", "Staying", "Staying"]
}

test "what isn't a domain starts nothing" {
  tab = begin(domain: "my bakery")
  expect tab.has_text(role(:alert), "Enter a domain")
  expect tab.address() == "/"
}

test "a move that isn't saved here says so" {
  expect open_tab("/?move=7").is_visible("That move isn't here")
}

test "the mail takes its apps along, until they've been told apart" {
  tab = begin()
  tab.click("Incoming mail: Moving")
  expect fates(tab) == ["Moving", "Moving", "Moving", "Moving"]
  tab.click("Mail apps: Not used")
  tab.click("Incoming mail: Elsewhere")
  expect fates(tab) == ["Moving", "Moving", "Elsewhere", "Not used"]
}

test "another name can be added once, and removed" {
  tab = begin()
  for _ in 0..2 {
    tab.type("Any other name in use?", "Shop")
    tab.click("Add name")
  }

  expect tab.texts(role(:alert)) == ["shop.a.test is on the list already."]
  expect fates(tab).size == 5
  tab.click("Remove shop.a.test")
  expect fates(tab).size == 4
}

test "the mail apps keep their server name if the new one isn't a name" {
  tab = begin()
  for typed in ["imap", "192.0.2.1"] {
    tab.type("Server name in the mail apps", typed)
    tab.press("enter")
  }

  expect tab.value("Server name in the mail apps") == "imap.a.test"
  expect tab.is_visible("192.0.2.1 is an address, and a name is needed here.")
}

test "a mistake that's found on leaving a field doesn't make the click miss" {
  tab = begin()
  tab.resize(1280, 900)
  before = tab.bounding_box("Next: Records")
  tab.type("Server name in the mail apps", "ann@example.com")
  tab.click("Mail apps: Elsewhere")
  expect tab.bounding_box("Next: Records") == before
  expect fates(tab)[3] == "Elsewhere"
}

test "a link hands a move to a colleague, with its ticks" {
  tab = open_plan(move_of(everything, shared_hosting()))
  tab.click("Shorten the lifetime of a.test")
  link = copy_link(tab)

  colleague = open_tab("/", browser: "colleague")
  for _ in 0..2 {
    colleague.visit(link)
    expect colleague.address() == "/?move=1&stage=plan"
  }

  expect colleague.is_checked("Shorten the lifetime of a.test")
}

test "a link that has been cut short says so" {
  expect open_tab("/#eyJkb21haW4i")
    .is_visible("That link can't be read. Part of it may be missing.")
}

test "every screen fits a phone" {
  tab = open_tab("/")
  tab.resize(360, 740)
  tab.click("Everything moves")
  for screen in ["Ticket note", "What's moving", "Records", "New server", "All moves"] {
    expect not tab.overflows_horizontally(css("html"))
    tab.click(screen)
  }

  expect not tab.overflows_horizontally(css("html"))
}

test "clicking and typing at random breaks nothing" {
  set_time_limit(120s)
  tab = open_plan(move_of(only_website, shared_hosting()))
  tab.click(each("What's moving", "Records", "New server", "Plan"))
  tab.run_random_steps(40)
}
