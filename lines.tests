type Slot = Size where it < 6
type LineKey = u64 where it < 2

test "lines keep their order, whoever leaves" (steps: List<(Slot, LineKey)>) {
  var lines = Lines(), model = List<(Size, u64)>()
  for (slot, key) in steps {
    if model.find_where(entry => entry.0 == slot) is some(at) {
      lines.leave(slot)
      _ = model.remove(at)
    } else {
      lines.join(slot, key)
      model.push((slot, key))
    }

    var seen = List<Size>()
    _ = lines.find(key, each_slot => {
      seen.push(each_slot)
      false
    })

    expect seen == model.filter(entry => entry.1 == key).map(entry => entry.0)
    expect lines.firsts.has(key) == not seen.is_empty()
  }
}
