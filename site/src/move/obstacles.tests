import ../fixtures { cname, ip, move_of, old_ip, only_website, shared_hosting }

test "each gap or contradiction in the answers is an obstacle to a plan" {
  good = move_of(only_website, shared_hosting())
  good.check_answers()
  expect move_of([:staying, :staying], shared_hosting()).check_answers() fails :nothing_moves
  expect move_of(only_website, []).check_answers() fails :unanswered(_)
  expect Move { ..good, new_addresses: [] }.check_answers() fails :no_new_address
  expect Move { ..good, new_addresses: [ip(old_ip)] }.check_answers() fails :already_there(_)
  expect Move { ..good, is_dns_in_old_account: none }.check_answers() fails :dns_host_unknown

  var looped = copy good
  looped.zone.put(cname("www.a.test", "www.a.test"))
  expect looped.check_answers() fails :dead_end(Service { role: :www, .. })

  var shared = copy good
  shared.services[3].name = "a.test"
  expect shared.check_answers() fails :shared_name(Service { role: :mail_apps, .. }, _)
}
