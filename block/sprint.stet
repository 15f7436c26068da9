// Decodes records for as long as they're ordinary: sound, not very long, not overlapping
// themselves, not copying from a dictionary, and not near the end of a buffer.
//
// Each run and copy is moved as a fixed number of bytes, which takes no call and no loop. The extra
// bytes land on output that's still to be written, and never past its end.

part proofs/sprint

import ./damage { Damaged }
import ./format { Progress }
import ./moves { row_size, two_rows }
import ./record { long_code, min_copy_size, short_run }

// How far ahead of its writes the loop asks for the output to be cached.
const lookahead = 256

// How far decoding has got. The next record ends at `unread` in the body, the next literal is at
// `used`, and the next byte of output goes at `at`.
pub data Place { unread: Size, used: Size, at: Size, is_past_run: Bool = false }

// Whether the format gets to this place too, and has output the same bytes by then.
pub spec fn is_reached(
  dictionary: [u8],
  body: [u8],
  literals_size: Int,
  output: [u8],
  place: Place,
) -> Bool {
  opaque
  if not (place.used <= literals_size <= place.unread <= body.size and place.at <= output.size) {
    return false
  }

  (place.unread - literals_size) % 3 == 0
    and expected_at(dictionary, body, literals_size, output.size, place) returns expected
    and expected == Progress { used: place.used, output: output[..place.at] }
}

// What the format has done by then.
spec fn expected_at(
  dictionary: [u8],
  body: [u8],
  literals_size: Int,
  size: Int,
  place: Place,
) -> Progress fails Damaged {
  require 0 <= literals_size <= place.unread <= body.size

  before = format.after_records(dictionary, body[..literals_size], body[place.unread..], size)
  if not place.is_past_run { return before }
  if place.unread < literals_size + 3 { fail :truncated }
  format.after_run(body[..literals_size], Int(body[place.unread - 3]) % 16, size, before)
}

// Returns the place of the first record that isn't ordinary, which may be after its run. Every copy
// moves at least `rows` rows, which is 1 or 2.
pub inline fn decode<rows>(
  dictionary: [u8],
  body: [u8],
  literals_size: Size,
  edit output: [u8],
  start: Place,
) -> Place {
  require start.unread <= body.size, start.used <= literals_size <= body.size
  require start.at <= output.size
  proved require is_reached(dictionary, body, literals_size, output, start), not start.is_past_run
  claim result.unread <= start.unread, result.used <= literals_size, result.at <= output.size
  claim is_reached(dictionary, body, literals_size, output, result)

  // A move may read on from the literals into the records, though none of those bytes is kept.
  used_limit = min(literals_size, body.size - short_run)
  width = rows * row_size
  at_limit = output.size - short_run - width
  last = literals_size + record.size
  var unread: Size = start.unread, used: Size = start.used, at: Size = start.at
  while unread >= last and at <= at_limit {
    // Only the output before `at` counts, so a move may leave anything after it.
    invariant is_reached(dictionary, body, literals_size, output, Place { unread, used, at })

    spec before_run = output
    spec at_run = Place { unread, used, at }
    next = record.load(body, unread - record.size)
    output.prefetch(at + lookahead)
    if used + next.run_code >= used_limit { break }

    if next.run_code < long_code {
      output[at..at + short_run].copy_from(body[used..used + short_run])
      used += next.run_code
      at += next.run_code
    } else {
      // A varint of several bytes starts with 0x80 or more, so here and below it comes out too
      // long.
      run = long_code + Int(body[used])
      if run > two_rows
          or used + 1 + run >= used_limit
          or used + 1 + two_rows > body.size
          or at + two_rows + width > output.size {
        break
      }

      output[at..at + two_rows].copy_from(body[used + 1..used + 1 + two_rows])
      used += 1 + run
      at += run
    }

    spec before_copy = output
    spec at_copy = Place { unread, used, at, is_past_run: true }
    proof run_is_decoded(dictionary, body, literals_size, before_run, at_run, output, at_copy)

    // It's hard to predict whether a copy is long, so its varint is read either way.
    varint_size = (next.copy_code + 1) / (long_code + 1)
    size = min_copy_size + next.copy_code + varint_size * body[used]
    if size > next.distance or next.distance > at {
      return Place { unread, used, at, is_past_run: true }
    }

    moves.copy_rows<rows>(edit output, at, next.distance)
    if size > width {
      if size > width + two_rows or at + width + two_rows > output.size {
        return Place { unread, used, at, is_past_run: true }
      }

      moves.copy_rows<2>(edit output, at + width, next.distance)
    }

    unread -= record.size
    used += varint_size
    at += size
    spec at_end = Place { unread, used, at }
    proof copy_is_decoded(dictionary, body, literals_size, before_copy, at_copy, output, at_end)
  }

  Place { unread, used, at }
}
