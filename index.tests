// These keys all want the table's last slot, so they wrap around. The first has a tag of 0.
type LineKey = u64 where it < 3

fn key_for(line: LineKey) -> u64 { ~u64(0xffff) | (line << 2) }

type Step = add(LineKey) | remove(u8) | trim(LineKey)

test "lines keep their order, and lose only what's gone from their fronts" (steps: List<Step>) {
  var index = Index(0), model = List.filled(3, List<Size>()), gone = Set<Size>()
  for position, step in steps {
    match step {
      :add(line) => {
        index.add(key_for(line), position)
        model[Int(line)].push(position)
      }
      :remove(n) => _ = gone.add(Int(n) % (position + 1))
      :trim(line) => {
        slot = index.slot_for(key_for(line))
        while index.first(slot) is some(at) and gone.has(at) { index.drop_first(slot) }
        edit kept = model[Int(line)]
        kept.remove_range(0, kept.find_where(at => not gone.has(at)) else kept.size)
      }
    }

    for line, positions in model {
      expect index.walk(index.slot_for(key_for(u64(line)))).list() == positions
    }
  }
}

test "an index has room for the positions that it was made for, and always keeps a vacant slot" {
  count = each(0, 1, 1000)
  var index = Index(count), added = 0
  while index.has_room_for(1) {
    index.add(u64(added) << 2, added)
    added += 1
  }

  expect added > count and index.entries.has(0)
}
