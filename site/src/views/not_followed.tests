import test_tabs
import ../fixtures { bare_lines }
import ../visits { all_clear, copy_of, paste_zone }

with test_tabs

const with_blog = "{bare_lines}@ MX 10 mail\nblog CNAME s1.oldhost.test.\n"

test "there's no all clear while an alias leads to an outside name that nobody looked up" {
  tab = paste_zone(with_blog)
  tab.click("Plan")
  note = copy_of(tab, "Ticket note")
  expect note.contains("blog.rosa.test") and not note.contains(all_clear)
}
