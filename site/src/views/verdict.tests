// The warnings above the plan, and what the last step makes of them.
import test_tabs { BrowserTab, css }
import ../fixtures { hosted_zone }
import ../visits { copy_of, heading, last_step, move_dns, paste_zone }

with test_tabs

const four_warnings: List<Text> = [
  "Not followed: blog.rosa.test may lead to the old server, by way of s1.oldhost.test, for which no record was given.",
  "Not looked after: ftp.rosa.test is marked as not used, and is left leading to the old server.",
  "Still on the old name servers: shop.rosa.test. Its zone must be moved first, or it stops working when those servers go off.",
  "No TXT line was given, so SPF and DKIM may be missing from the copy of the zone. Without them, the domain's mail may be refused or taken for spam.",
]

const sign_again = "Afterwards, sign the domain again at the new DNS and give the registrar its DS record, since nobody asks the old host now."

fn plan_with_four_warnings(moves_mail: Bool) -> BrowserTab {
  others = "ftp A 192.0.2.10\nblog CNAME s1.oldhost.test.\nshop NS ns1.oldhost.test."
  tab = paste_zone(
    hosted_zone.replace(`@ TXT "v=spf1 +a +mx ~all"`, others),
    moves_mail: moves_mail,
  )
  tab.click("ftp.rosa.test: Not used")
  move_dns(tab, ds_answer: "There's a DS record")
  tab.click("Plan")
  tab
}

test "the screen and the note give the warnings in one order, and only the first has a link" {
  set_time_limit(120s)
  tab = plan_with_four_warnings(each(true, false))
  expect tab.texts(css(".finding p, p.finding")) == four_warnings
  expect tab.texts(css(".finding a")) == ["Give the record for s1.oldhost.test"]
  expect tab.count(css(".not-followed a")) == 1
  expect copy_of(tab, "Ticket note").contains("\n\n{four_warnings.join("\n\n")}\n\n")
}

test "the step that closes the account names what's left, what isn't followed and the subdomain" {
  tab = plan_with_four_warnings(true)
  expect heading(tab) == "Thu, Mar 4, 2027 at 9:01 AM"
  expect last_step(tab)
    == "Take a last backup first. {sign_again} Note that ftp.rosa.test is left leading to the old server, where nothing will answer for the customer. {four_warnings[0]} {four_warnings[2]}"
}

test "the step that turns off the website has the cautions of one that closes the account" {
  tab = plan_with_four_warnings(false)
  expect tab.texts(css(".retire"))
    == ["You can turn off the website there from Thu, Mar 4, 2027 at 9:01 AM."]
  expect last_step(tab)
    == "Keep the account itself open, since it still holds incoming mail and the mail apps. {sign_again} Note that ftp.rosa.test is left leading to the old server. {four_warnings[0]} {four_warnings[2]}"
}
