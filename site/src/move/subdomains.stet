// The subdomains that would go on needing the old name servers after the DNS has moved.
part of move

// Whether this is a subdomain's NS line, and names a name server that's being left. The copy has
// that line too, so lookups go on asking there however long the plan waits.
spec fn names_old_dns(move: Move, line: Line) -> Bool {
  move.moves_dns()
    and line.kind == "NS"
    and line.value.strip_suffix(".") is some(name)
    and move.name_servers.old_names.has(name)
}

pub spec fn strands_a_subdomain(move: Move) -> Bool {
  any line in move.other_lines { names_old_dns(move, line) }
}

// The subdomains that have such a line, each once.
pub fn Move.stranded_subdomains(self) -> List<Text> {
  claim every name: Text {
    result.has(name) == any line in @other_lines { line.name == name and names_old_dns(self, line) }
  }

  claim result.is_empty() != strands_a_subdomain(self)

  if not @moves_dns() { return [] }
  stranded = @other_lines.filter(line => {
    line.kind == "NS"
      and line.value.strip_suffix(".") is some(name)
      and @name_servers.old_names.has(name)
  })

  without_repeats(stranded.map(line => line.name))
}
