import random
import /bench/samples

test "measuring gives the sizes that packing does, and gives up in the same room" {
  var rng = random.new(1)
  prepared = Dictionary(samples.json_logs(2000, edit rng))
  dictionary: read Dictionary? = if each(false, true) { prepared } else { none }
  size = each(200, 1024, 1025, 65_536, 70_000)
  for input in [samples.json_logs(size, edit rng), samples.sparse_pages(size, edit rng)] {
    var body = List.filled(size + 10, u8(0))
    whole = pack(input, edit body, dictionary) else panic("the body has room")
    for room in [0, whole.size() / 2, whole.size() - 1, whole.size(), body.size] {
      expected = if room >= whole.size() { some(whole) } else { none }
      expect measure(input, room, dictionary) == expected
      expect pack(input, edit body[..room], dictionary) == expected
    }
  }
}
