import test_tabs { BrowserTab, css }
import ../fixtures { bare_lines, hosted_zone, old_ip, other_ip }
import ../visits {
  address_field, alias_field, all_clear, copy_of, give, heading, last_step, paste_zone,
}

with test_tabs

const with_blog = "{bare_lines}@ MX 10 mail\nblog CNAME s1.oldhost.test.\n"

test "there's no all clear while an alias leads to an outside name that nobody looked up" {
  tab = paste_zone(with_blog)
  tab.click("Plan")
  note = copy_of(tab, "Ticket note")
  expect note.contains("blog.rosa.test") and not note.contains(all_clear)
}

const with_three =
  "{with_blog}lists MX 10 mx.other.test.\ns1._domainkey CNAME s1.dkim.other.test.\n"

fn warnings(tab: BrowserTab) -> List<Text> { tab.texts(css(".not-followed p")) }

test "the screen, the note and the closing step name what isn't followed, and the plan goes on" {
  warning = "Not followed: blog.rosa.test and mail for lists.rosa.test may lead to the old server, by way of s1.oldhost.test and mx.other.test, for which no record was given."
  tab = paste_zone(with_three)
  expect tab.texts(css("h2")) == ["Not every name has been followed"]
  expect warnings(tab) == [warning] and tab.is_visible("Next: New server")
  tab.click("Plan")
  expect heading(tab) == "Mon, Mar 1, 2027 at 10:06 AM"
  expect warnings(tab) == [warning]
  expect last_step(tab) == "Take a last backup first. {warning}"
  expect tab.texts(css(".wait"))[1]
    == "Wait 5 minutes for the old answers for what has moved to expire."
  note = copy_of(tab, "Ticket note")
  expect note.lines().has(warning) and note.ends_with(warning)
  expect not note.contains("_domainkey") and not note.contains(all_clear)
}

test "the warning of names not followed links to each missing record, until they're all given" {
  tab = paste_zone(with_three)
  tab.click("Plan")
  tab.click("Give the record for s1.oldhost.test")
  expect tab.texts(css("h2")) == ["Where is s1.oldhost.test?"]
  give(tab, address_field, other_ip, "1h")
  expect tab.texts(css(".not-followed a")) == ["Give the record for mx.other.test"]
  tab.click("Give the record for mx.other.test")
  tab.click("Cancel")
  tab.click("Give the record for mx.other.test")
  give(tab, address_field, other_ip, "1h")
  expect tab.texts(css("h2")) == ["Every name has been followed"]
  tab.click("Plan")
  expect tab.count(css(".finding")) == 0 and last_step(tab).contains(all_clear)
}

test "an alias has to be marked if its outside name turns out to be the old server's" {
  tab = paste_zone(with_three)
  tab.click("Give the record for s1.oldhost.test")
  give(tab, alias_field, "web9.oldhost.test", "1h")
  tab.click("Give the record for web9.oldhost.test")
  give(tab, address_field, old_ip, "1h")
  tab.click("Plan")
  expect tab.count(css(".verdict, .plan")) == 0
  expect tab.has_text(css(".blocked"), "what becomes of blog.rosa.test, which")
}

test "the last step names what isn't followed even if the account stays open" {
  tab = paste_zone(with_blog, moves_mail: false)
  tab.click("Plan")
  expect last_step(tab).contains("Not followed: blog.rosa.test may lead to the old server")
}

test "an address can't open the form of a record that isn't missing" {
  tab = paste_zone(with_blog)
  tab.visit("/?move=1&stage=records&record={each("mail.rosa.test", "%3Cb%3E")}")
  expect tab.count(css(".record-form")) == 0
}

test "correcting a record takes the place of a link's form, and Cancel closes both" {
  tab = paste_zone("{hosted_zone}\nblog CNAME s1.oldhost.test.")
  tab.click("Give the record for s1.oldhost.test")
  tab.click("Correct www.rosa.test")
  expect tab.texts(css("h2")) == ["Where is www.rosa.test?"]
  expect not tab.is_visible("Next: New server")
  tab.click("Cancel")
  expect tab.texts(css("h2")) == ["Not every name has been followed"]
  expect tab.count(css(".record-form")) == 0 and tab.is_visible("Next: New server")
}
