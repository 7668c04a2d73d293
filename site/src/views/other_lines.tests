import test_tabs { BrowserTab, css }
import ../fixtures { hosted_zone, usual_lines }
import ../visits { move_dns, paste_zone }

with test_tabs

fn rows(tab: BrowserTab) -> List<Text> { tab.texts(css(".other-lines tbody tr")) }

test "a paste of nothing but other lines is listed, and each can be removed" {
  tab = paste_zone("$TTL 1h\n@ TXT \"v=spf1 ~all\"\n@ TXT \"Two\"\n_sip._tcp 60 SRV 0 5 5060 mail")
  expect rows(tab) == [
    `rosa.test TXT 1 hour "v=spf1 ~all"`,
    `rosa.test TXT 1 hour "Two"`,
    "_sip._tcp.rosa.test SRV 1 minute 0 5 5060 mail.rosa.test.",
  ]
  tab.click(`Remove rosa.test 3600 TXT "v=spf1 ~all"`)
  tab.click("Remove _sip._tcp.rosa.test 60 SRV 0 5 5060 mail.rosa.test.")
  tab.reload()
  expect rows(tab) == [`rosa.test TXT 1 hour "Two"`]
}

test "there's no list of other lines if none was pasted" {
  expect paste_zone(usual_lines).count(css(".other-lines")) == 0
}

test "a long key fits a phone, in the list and in the copy" {
  set_time_limit(120s)
  tab = paste_zone("{hosted_zone}\nk1._domainkey TXT \"p={"MIIBIjAN".repeat(30)}\"")
  move_dns(tab)
  tab.resize(360, 740)
  for stage in ["Records", "New server", "Plan"] {
    tab.click(stage)
    expect not tab.overflows_horizontally(css("html"))
  }
}
