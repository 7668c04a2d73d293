import ./diagram { diagram }
import ./dns { host }
import ./drawn { Case, Minutes }
import ./fixtures { start, with_dns }
import ./plan { plan_for }

test "a plan's chart and map never show anyone astray, and end with the old server unused" (
  case: Case,
) {
  plan = plan_for(case.move(), start) catch _ { return }
  chart = planned(plan)

  // The map doesn't show mail going on to the old server from a kept host's address.
  kept = plan.move.kept_addresses()
  is_out_of_sight = plan.old_addresses.is_empty()
    or plan.move.replaced_hosts()
      .any(name => plan.move.zone.addresses(host(name)).any(it => kept.has(it)))
  for phase in chart.phases {
    drawn = diagram(plan.move, chart.history, chart.moment_in(phase))
    expect drawn.nodes.all(node => node.strays.is_empty())
    visitors = drawn.nodes.first_where(node => node.spot == :old_server)?.services else []
    (is_visited, is_needed) = (visitors.any(it => it.is_moving()), phase.from < plan.safe_time())
    expect is_visited == is_needed or (is_needed and is_out_of_sight)
  }

  for index, service in plan.move.in_use() {
    tones = chart.services[index].bars.map(bar => bar.tone)
    if service.is_moving() {
      expect tones.first() == :old_server and tones.last() == :new_server
    }
  }

  goes_astray = shortcut(plan).services.any(lane => lane.bars.any(bar => bar.tone == :astray))
  expect goes_astray == not plan.move.entangled().is_empty()
}

test "if the DNS moves, the chart has the end of the overlap, and nothing can close before the end" (
  case: Case,
  lifetime: Minutes,
) {
  var move = with_dns(case.move())
  (move.name_servers.zone_lifetime, move.name_servers.registry_lifetime) = (0, lifetime * 300)
  plan = plan_for(move, start) catch _ { return }
  chart = planned(plan)
  begins = chart.phases.map(phase => phase.from)
  expect begins.has(plan.overlap_end())

  changed = plan.slots.first_where(slot => slot.step.purpose == :delegate)?.at else 0
  expect begins[chart.servers[2].bars[0].count] == changed + lifetime * 300
  expect chart.servers[0].bars.all(
    it => it.tone == :old_on or begins[it.first] == plan.slots.last()?.at
  )
}
