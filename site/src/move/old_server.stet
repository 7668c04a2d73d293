// Which addresses are the old server's, and what the old account still holds after the move.
part of move

// Whether a service leads to this address before anything has been changed.
pub spec fn is_original(move: Move, service: Service, address: Addr) -> Bool {
  resolves(move.zone, :name(service.question()), :server(address), max_hops)
}

// The old server is wherever the moving services lead today, apart from the hosts that are kept.
pub spec fn is_old_address(move: Move, address: Addr) -> Bool {
  (any service in move.services { service.is_moving() and is_original(move, service, address) })
    and not is_kept_address(move, address)
}

pub fn Move.old_addresses(self) -> List<Addr> {
  claim every address: Addr { result.has(address) == is_old_address(self, address) }

  reached = without_repeats(@moving().flat_map(service => @zone.addresses(service.question())))
  prove every address: Addr {
    reached.has(address)
      == any service in @services { service.is_moving() and is_original(self, service, address) }
  }

  kept = @kept_addresses()
  reached.filter(address => not kept.has(address))
}

// Whether the new server has an address, and none that's the old server's.
pub spec fn has_new_server(move: Move) -> Bool {
  not move.new_addresses.is_empty()
    and every address in move.new_addresses { not is_old_address(move, address) }
}

// The services that would be lost with the old account. The customer may believe that one is
// elsewhere when its records lead to the old server.
pub fn Move.left_in_old_account(self) -> List<Service> {
  old_addresses = @old_addresses()
  @staying().filter(service => {
    service.fate == :staying or @zone.addresses(service.question()).any(it => old_addresses.has(it))
  })
}

pub fn Move.can_close_old_account(self) -> Bool {
  @left_in_old_account().is_empty() and (@is_dns_in_old_account == false or @moves_dns())
}
