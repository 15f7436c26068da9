// Makes the kinds of data that don't have to come from real files.

import random

const levels = ["info", "info", "info", "info", "debug", "debug", "warn", "error"]
const methods = ["GET", "GET", "GET", "POST", "PUT", "DELETE"]
const routes = ["orders", "users", "carts", "products", "search", "invoices", "sessions"]
const statuses = [200, 200, 200, 200, 200, 201, 204, 304, 404, 500]
const messages = ["request completed", "cache miss", "slow query", "retrying upstream call"]

const page_size = 4096

pub fn json_logs(size: Size, edit rng: random.Rng) -> List<u8> {
  var text = "", time = Moment.from_seconds(1_790_000_000)
  while text.size < size {
    time += Duration.from_ms(rng.below(50))
    text.add("\{\"time\":\"{time}\",\"level\":\"{pick(levels, edit rng)}\",")
    text.add("\"host\":\"web-{rng.below(12)}\",\"trace\":\"{rng.below(1 << 48).hex(12)}\",")
    text.add("\"method\":\"{pick(methods, edit rng)}\",")
    text.add("\"path\":\"/api/{pick(routes, edit rng)}/{rng.below(100_000)}\",")
    text.add("\"status\":{pick(statuses, edit rng)},\"ms\":{rng.below(1 << rng.below(11))},")
    text.add("\"message\":\"{pick(messages, edit rng)}\"}\n")
  }

  copy text.bytes[..size]
}

// A message of about 125 bytes, which shares all but two numbers with the others.
pub fn shipment(id: Size) -> Text {
  `{"id":`
    + "{id}"
    + `,"event":"order_shipped","warehouse":"north","carrier":"parcel-express",`
    + `"note":"left at the front door","grams":`
    + "{7 * id}}"
}

// The first hundred, with nothing between them.
pub fn early_shipments() -> Text { List.filled_by(100, id => shipment(id)).join("") }

// Each has 48 bytes: an id, a time, an account, an amount, a status, a name and some padding.
pub fn binary_records(size: Size, edit rng: random.Rng) -> List<u8> {
  var bytes = List<u8>(), id: u64 = 1_000_000, time: u64 = 1_790_000_000_000
  while bytes.size < size {
    id += 1
    time += u64(rng.below(1000))
    bytes.put_le64(id)
    bytes.put_le64(time)
    bytes.put_le32(u32(rng.below(5000)))
    bytes.put_le64(u64(rng.below(1 << rng.below(24))))
    bytes.put_le32(u32(pick(statuses, edit rng)))
    bytes.extend(pick(routes, edit rng).pad_end(12))
    bytes.put_le32(0)
  }

  bytes.truncate(size)
  bytes
}

// Each page is zeros, apart from up to 15 short stretches of noise.
pub fn sparse_pages(size: Size, edit rng: random.Rng) -> List<u8> {
  var bytes = List.filled(size.round_up(page_size), u8(0))
  for page in 0..size by page_size {
    for _ in 0..rng.below(16) {
      noise = rng.bytes(1 + rng.below(4 << rng.below(5)))
      at = page + rng.below(page_size - noise.size)
      bytes[at..at + noise.size].copy_from(noise)
    }
  }

  bytes.truncate(size)
  bytes
}

fn pick<T: Copy>(items: [T], edit rng: random.Rng) -> T { items[rng.below(items.size)] }
