// Times a caller that moves 1 GiB of mixed data through two buffers, in blocks of mixed sizes. It
// compresses each block once, and decompresses it four times.
//
// The times go to standard error. What's printed depends only on the blocks, so two builds that
// write the same blocks print the same.

import crc
import io
import random
import squeeze
import ./samples

// The same blocks go through in each round. The time that counts for a block is that of its best
// round, which is the one that the machine's other work disturbed least.
const rounds = 4
const round_size = 256 << 20
const sample_size = 8 << 20
const reads = 4

type Kind = english | source | logs | records | executable | zeros | noise

table Shape | smallest: Size | largest: Size | eighths: Int {
  messages  | 100            | 1000          | 1
  pages     | 4096           | 4096          | 2
  blocks    | 65_536         | 65_536        | 4
  large     | 1 << 20        | 4 << 20       | 1
}

type Nanos = Int

data Job {
  kind: Kind,
  shape: Shape,
  start: Size,
  size: Size,
  compressing: Nanos = Int.max_value(),
  decompressing: Nanos = Int.max_value(),
}

fn main() -> u8 {
  [english, source, executable] =
    Env.args() else return io.report(2, "usage: load ENGLISH SOURCE EXECUTABLE")

  var rng = random.new(1)
  inputs = Kind.all.map(kind => match kind {
    :english => io.read("{english}")
    :source => io.read("{source}")
    :logs => samples.json_logs(sample_size, edit rng)
    :records => samples.binary_records(sample_size, edit rng)
    :executable => io.read("{executable}")
    :zeros => samples.sparse_pages(sample_size, edit rng)
    :noise => rng.bytes(sample_size)
  })

  if inputs.any(input => input.size < Shape.large.largest) {
    return io.report(1, "load: each file has to hold at least 4 MiB")
  }

  var jobs = plan(inputs, edit rng)
  run(inputs, edit jobs)
  report("compressing", jobs, job => job.compressing)
  report("decompressing", jobs, job => job.decompressing)
  0
}

// Returns one round's blocks, in no order.
fn plan(inputs: [List<u8>], edit rng: random.Rng) -> List<Job> {
  var jobs = List<Job>()
  for kind in Kind.all {
    for shape in Shape.all {
      var left = round_size / Kind.all.size * shape.eighths / 8
      while left >= shape.smallest {
        size = rng.between(shape.smallest, min(shape.largest, left))
        start = size * rng.below(inputs[Int(kind)].size / size)
        jobs.push(Job { kind, shape, start, size })
        left -= size
      }
    }
  }

  rng.shuffle(edit jobs)
  jobs
}

fn run(inputs: [List<u8>], edit jobs: [Job]) {
  var block = List.filled(squeeze.max_compressed_size(Shape.large.largest), u8(0))
  var output = List.filled(Shape.large.largest, u8(0))
  var moved = 0, stored = 0, checksum: u32 = 0
  for _ in 0..rounds {
    for edit job in jobs {
      input = inputs[Int(job.kind)][job.start..job.start + job.size]
      start = FineClock.nanos()
      size = squeeze.compress(input, edit block)
      middle = FineClock.nanos()
      for _ in 0..reads { _ = squeeze.decompress(block[..size], edit output) }
      job.decompressing = min(job.decompressing, FineClock.nanos() - middle)
      job.compressing = min(job.compressing, middle - start)

      if output[..input.size] != input { panic("a block didn't decode to its input") }
      moved += input.size
      stored += size
      checksum = crc.crc32c(checksum, block[..size])
    }
  }

  Console.print("{moved} bytes became {stored}, with checksum {checksum}")
}

// Prints the milliseconds that all the rounds take, by kind and by shape.
fn report(title: Str, jobs: [Job], time: fn(Job) -> Nanos) {
  columns = Shape.all.map(shape => shape.name.pad_start(9)).join("")
  io.print_error("{title.pad_end(13)}{columns}      all")
  for kind in Kind.all {
    io.print_error(row(kind.name, jobs.filter(job => job.kind == kind), time))
  }

  io.print_error(row("all", jobs, time))
}

fn row(title: Str, jobs: [Job], time: fn(Job) -> Nanos) -> Text {
  var times =
    Shape.all.map(shape => jobs.sum(job => if job.shape == shape { time(job) } else { 0 }))
  times.push(times.sum())
  title.pad_end(13) + times.map(ns => (F64(ns * rounds) / 1e6).to_fixed(1).pad_start(9)).join("")
}
