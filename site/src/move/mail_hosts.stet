// The hosts of moving mail that may be another provider's, and which of them are kept.
part of move

// Whether moving mail goes to this host, and it shares no address with a moving name. It may be
// another provider's, such as a spam filter or a backup.
pub spec fn is_separate_host(move: Move, name: Str) -> Bool {
  takes_moving_mail(move, name) and not has_moving_address(move, name)
}

spec fn takes_moving_mail(move: Move, name: Str) -> Bool {
  any service in move.services { service.is_moving() and move.sends_mail_to(service, name) }
}

spec fn has_moving_address(move: Move, name: Str) -> Bool {
  any service in move.services {
    any address in move.zone.addresses(dns.host(name)) {
      service.is_moving() and not service.is_mail() and is_original(move, service, address)
    }
  }
}

pub fn Move.sends_mail_to(self, service: Service, name: Str) -> Bool {
  service.is_mail() and @zone.reply(service.question()).mail_hosts().any(line => line.name == name)
}

fn Move.hosts_of_moving_mail(self) -> List<Text> {
  claim every name: Text { result.has(name) == takes_moving_mail(self, name) }

  var names = List<Text>()
  for index, service in @services {
    invariant every name: Text {
      names.has(name)
        == any done in @services[..index] { done.is_moving() and @sends_mail_to(done, name) }
    }

    if service.is_moving() and service.is_mail() {
      names.extend(@zone.reply(service.question()).mail_hosts().map(line => line.name))
    }
  }

  without_repeats(names)
}

fn Move.shares_a_moving_address(self, name: Str) -> Bool {
  claim result == has_moving_address(self, name)

  addresses = @zone.addresses(dns.host(name))
  for service in @services {
    if not service.is_moving() or service.is_mail() { continue }
    own = @zone.addresses(service.question())
    if addresses.any(address => own.has(address)) { return true }
  }

  false
}

pub fn Move.separate_hosts(self) -> List<Text> {
  claim every name: Text { result.has(name) == is_separate_host(self, name) }

  @hosts_of_moving_mail().filter(name => not @shares_a_moving_address(name))
}

pub fn Move.unasked_hosts(self) -> List<Text> {
  claim every name: Text {
    result.has(name) == (is_separate_host(self, name) and not @keeps_host.has(name))
  }

  @separate_hosts().filter(name => not @keeps_host.has(name))
}

// An answer counts only for as long as its host is a separate one.
pub fn Move.kept_hosts(self) -> List<Text> {
  claim every name: Text { result.has(name) == is_kept_host(self, name) }

  if @keeps_host.is_empty() { return [] }
  @separate_hosts().filter(name => @keeps_host.get(name) == true)
}

pub spec fn is_kept_host(move: Move, name: Str) -> Bool {
  is_separate_host(move, name) and move.keeps_host.get(name) == true
}

pub fn Move.replaced_hosts(self) -> List<Text> {
  claim every name: Text { result.has(name) == is_replaced_host(self, name) }

  @separate_hosts().filter(name => @keeps_host.get(name) != true)
}

pub spec fn is_replaced_host(move: Move, name: Str) -> Bool {
  is_separate_host(move, name) and not is_kept_host(move, name)
}

spec fn is_kept_address(move: Move, address: Addr) -> Bool {
  any name: Text {
    is_kept_host(move, name) and move.zone.addresses(dns.host(name)).has(address)
  }
}

pub fn Move.kept_addresses(self) -> List<Addr> {
  claim every address: Addr { result.has(address) == is_kept_address(self, address) }

  @kept_hosts().flat_map(name => @zone.addresses(dns.host(name)))
}
