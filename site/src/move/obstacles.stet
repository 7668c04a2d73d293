// What the interview still has to settle before there can be a plan.
part of move

// These questions stop a move from beginning. One that was saved with ticks keeps its steps.
pub fn Move.is_held_up(self) -> Bool {
  @ticks.is_empty() and not (@unasked_hosts().is_empty() and @unmarked().is_empty())
}

// Why there can't be a plan yet.
pub type Obstacle =
  | nothing_moves
  | shared_name(staying: Service, moving: Service)
  | unanswered(Question)
  | dead_end(Service)
  | unasked_hosts(List<Text>)
  | unmarked(List<Question>)
  | not_her_name(Service)
  | no_new_address
  | already_there(Service)
  | dns_host_unknown
  | name_servers(Gap)
  | failed_check

// Fails with the first gap or contradiction in the answers, in the order of the interview.
pub fn Move.check_answers(self) {
  claim if succeeds { has_new_server(self) }

  if @moving().is_empty() { fail Obstacle.nothing_moves }
  for staying in @staying() {
    if @moving().first_where(it => it.question() == staying.question()) is some(moving) {
      fail Obstacle.shared_name(staying, moving)
    }
  }

  if @next_question() is some(question) { fail Obstacle.unanswered(question) }
  for service in @in_use() {
    if @zone.ends(:name(service.question())).has(:nowhere) { fail Obstacle.dead_end(service) }
  }

  if @is_held_up() {
    // The hosts come first, since they decide what counts as the old server.
    hosts = @unasked_hosts()
    fail if hosts.is_empty() {
      Obstacle.unmarked(@unmarked())
    } else {
      Obstacle.unasked_hosts(hosts)
    }
  }

  if @new_addresses.is_empty() { fail Obstacle.no_new_address }
  moving = @moving()
  for index, service in moving {
    invariant every done in moving[..index] {
      every address in @new_addresses { not is_original(self, done, address) }
    }

    if @zone.addresses(service.question()).any(address => @new_addresses.has(address)) {
      fail Obstacle.already_there(service)
    }
  }

  if @is_dns_in_old_account is none { fail Obstacle.dns_host_unknown }
  if @moves_dns() and @name_servers.gap(@domain) is some(gap) { fail Obstacle.name_servers(gap) }
}
