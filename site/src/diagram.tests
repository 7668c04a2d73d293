import ./caches { Change }
import ./fixtures { a, cname, move_of, new_ip, old_ip, only_website, shared_hosting }

fn described(drawn: Diagram) -> List<Text> {
  drawn.links.map(link => {
    marks = "{if link.is_lingering { " lingering" } else { "" }}{if link.is_harmful { " harmful" } else { "" }}"
    "{link.from.spot.label()} > {link.to.spot.label()}{marks}"
  })
}

test "a name is to the right of those that point to it" {
  drawn = diagram_today(move_of(only_website, shared_hosting()))
  expect drawn.nodes.map(it => (it.spot.label(), it.column)) == [
    ("a.test", 1), ("www.a.test", 0), ("@a.test", 0), ("mail.a.test", 0), ("Old server", 2),
    ("New server", 2),
  ]
}

test "a replaced record lingers for its lifetime, and mail that goes astray is marked" {
  move = move_of([:moving, :moving, :staying, :unused], shared_hosting())
  history = History { zone: move.zone, changes: [Change { at: 100, record: a("a.test", new_ip) }] }
  expect described(diagram(move, history, 14_499)) == [
    "a.test > New server harmful",
    "a.test > Old server lingering",
    "www.a.test > a.test",
    "@a.test > a.test harmful",
  ]
  expect not described(diagram(move, history, 14_500)).has("a.test > Old server lingering")
}

test "a name is idle once the last copy of the alias that led to it has expired" {
  records = [cname("a.test", "x.b.test", lifetime: 60), a("x.b.test", old_ip)]
  move = move_of([:moving, :unused, :unused, :unused], records)
  history = History { zone: move.zone, changes: [Change { at: 100, record: a("a.test", new_ip) }] }
  expect diagram(move, history, 159).nodes.count(it => it.is_idle) == 0
  expect diagram(move, history, 160).nodes.filter(it => it.is_idle).map(it => it.spot.label())
    == ["x.b.test"]
}

test "a loop and a name that hasn't been asked about can be drawn" {
  move = move_of(only_website, [cname("www.a.test", "x.a.test"), cname("x.a.test", "www.a.test")])
  expect described(diagram_today(move)) == ["www.a.test > x.a.test", "x.a.test > www.a.test"]
}
