import test_tabs { BrowserTab, css }
import ../fixtures { usual_lines }
import ../visits { paste_zone }

with test_tabs

fn rows(tab: BrowserTab) -> List<Text> { tab.texts(css(".other-lines tbody tr")) }

test "a paste of nothing but other lines is listed, and each can be removed" {
  tab = paste_zone("$TTL 1h\n@ TXT \"v=spf1 ~all\"\n@ TXT \"Two\"\n_sip._tcp 60 SRV 0 5 5060 mail")
  expect rows(tab) == [
    `rosa.test TXT "v=spf1 ~all" 1 hour`,
    `rosa.test TXT "Two" 1 hour`,
    "_sip._tcp.rosa.test SRV 0 5 5060 mail.rosa.test. 1 minute",
  ]
  tab.click(`Remove rosa.test 3600 TXT "v=spf1 ~all"`)
  tab.click("Remove _sip._tcp.rosa.test 60 SRV 0 5 5060 mail.rosa.test.")
  tab.reload()
  expect rows(tab) == [`rosa.test TXT "Two" 1 hour`]
}

test "there's no such list if there are no such lines" {
  expect paste_zone(usual_lines).count(css(".other-lines")) == 0
}
