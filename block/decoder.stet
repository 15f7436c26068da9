// Turns a block's literals and records back into its original bytes.
//
// Most records go through the loop in sprint.stet. Where that stops, one record is decoded here,
// whatever its lengths and wherever it lies. Only this module refuses a block.

import leb128
import ./damage { Damaged }
import ./format
import ./moves
import ./record { Code, long_code, min_copy_size }
import ./sprint { Place, is_reached }

// If a block's copies are this long on average, many of them need two rows. Then moving two every
// time costs less than guessing wrong.
const long_copy_size = 16

// Fills all of the output, or fails. The body is the block's literals, and then its records. A
// block that names no dictionary is given an empty one.
pub fn unpack(dictionary: [u8], body: [u8], literals_size: Size, edit output: [u8]) fails Damaged {
  require literals_size <= body.size
  proved require (body.size - literals_size) % record.size == 0
  spec original =
    format.unpacked(dictionary, body[..literals_size], body[literals_size..], (old output).size)
  claim if succeeds { output == original }
  claim if fails reason { original fails reason }

  if literals_size == body.size {
    finish(body, edit output)
  } else if not dictionary.is_empty() {
    unpack_with_dictionary(dictionary, body, literals_size, edit output)
  } else if has_long_copies(body.size, literals_size, output.size) {
    unpack_without_dictionary<2>(body, literals_size, edit output)
  } else {
    unpack_without_dictionary<1>(body, literals_size, edit output)
  }
}

// Whether the average copy takes at least `long_copy_size` bytes. It's only a guide to speed, so
// the varints among the literals are ignored, and it multiplies to save a division.
inline fn has_long_copies(body_size: Size, literals_size: Size, original_size: Size) -> Bool {
  copy_count = (body_size - literals_size) / record.size
  copied_size = original_size - literals_size
  copied_size >= copy_count * long_copy_size
}

// These two have their own copies of the loop, so a block with no dictionary pays nothing for one.
simd fn unpack_without_dictionary<rows>(body: [u8], literals_size: Size, edit output: [u8])
    fails Damaged {
  require literals_size <= body.size
  proved require (body.size - literals_size) % record.size == 0

  decode_all_records<rows>([], body, literals_size, edit output)
}

simd fn unpack_with_dictionary(dictionary: [u8], body: [u8], literals_size: Size, edit output: [u8])
    fails Damaged {
  require literals_size <= body.size
  proved require (body.size - literals_size) % record.size == 0

  decode_all_records<2>(dictionary, body, literals_size, edit output)
}

// Sprints through the records, and decodes each one that stops the sprint. Every copy in the sprint
// moves at least `rows` rows.
inline fn decode_all_records<rows>(
  dictionary: [u8],
  body: [u8],
  literals_size: Size,
  edit output: [u8],
) fails Damaged {
  require literals_size <= body.size
  proved require (body.size - literals_size) % record.size == 0
  spec original =
    format.unpacked(dictionary, body[..literals_size], body[literals_size..], (old output).size)
  claim if succeeds { output == original }
  claim if fails reason { original fails reason }

  var place = Place { unread: body.size, used: 0, at: 0 }
  loop {
    // The output so far is the format's, and the next record hasn't been started.
    invariant is_reached(dictionary, body, literals_size, output, place), not place.is_past_run

    stop = sprint.decode<rows>(dictionary, body, literals_size, edit output, place)
    if stop.unread < literals_size + record.size {
      return finish(body[stop.used..literals_size], edit output[stop.at..])
    }

    proof format.first_refusal_counts(
      dictionary,
      body[..literals_size],
      body[literals_size..],
      stop.unread - record.size - literals_size,
      output.size,
    )
    place = if dictionary.is_empty() {
      decode_record_without_dictionary(body, literals_size, edit output, stop)
    } else {
      decode_record(dictionary, body, literals_size, edit output, stop)
    }
  }
}

// This isn't inline, since its calls would push the sprint's variables out of their registers. With
// a dictionary, most of a small block's records leave the sprint, so there a call would cost more.
simd fn decode_record_without_dictionary(
  body: [u8],
  literals_size: Size,
  edit output: [u8],
  start: Place,
) -> Place fails Damaged {
  require start.used <= literals_size, literals_size + record.size <= start.unread <= body.size
  require start.at <= output.size
  proved require is_reached([], body, literals_size, output, start)
  claim if succeeds {
    result.unread < start.unread and result.used <= literals_size and result.at <= output.size
  }

  decode_record([], body, literals_size, edit output, start)
}

// Decodes what's left of the next record.
inline fn decode_record(
  dictionary: [u8],
  body: [u8],
  literals_size: Size,
  edit output: [u8],
  start: Place,
) -> Place fails Damaged {
  require start.used <= literals_size, literals_size + record.size <= start.unread <= body.size
  require start.at <= output.size
  proved require is_reached(dictionary, body, literals_size, output, start)
  spec records = body[start.unread - record.size..]
  claim if succeeds {
    result.unread < start.unread and result.used <= literals_size and result.at <= output.size
  }

  claim if succeeds {
    is_reached(dictionary, body, literals_size, output, result) and not result.is_past_run
  }

  claim if fails reason {
    format.after_records(dictionary, body[..literals_size], records, output.size) fails reason
  }

  literals = body[..literals_size]
  unread = start.unread - record.size
  next = record.load(body, unread)
  var used: Size = start.used, at: Size = start.at
  if not start.is_past_run {
    run = read_length(next.run_code, literals, edit used)
    if run > literals.size - used or run > output.size - at { fail :bad_literals }
    moves.copy_run(body[used..], edit output[at..], run)
    used += run
    at += run
  }

  size = min_copy_size + read_length(next.copy_code, literals, edit used)
  if next.distance > dictionary.size + at { fail :copy_before_start }
  if size > output.size - at { fail :copy_past_end }
  moved = if next.distance > at {
    moves.copy_from_dictionary(dictionary, edit output, at, next.distance, size)
  } else {
    0
  }

  if moved < size {
    moves.copy_back(edit output, at + moved, next.distance, size - moved)
  }

  proof format.copy_gives(dictionary, output, at, at + size, next.distance)
  Place { unread, used, at: at + size }
}

// The literals that no record took have to fill the rest of the output.
inline fn finish(literals: [u8], edit output: [u8]) fails Damaged {
  if literals.size != output.size { fail :bad_literals }
  output.copy_from(literals)
}

// Returns the length that a code stands for, and moves `used` past its varint if it has one.
inline fn read_length(code: Code, literals: [u8], edit used: Size) -> Int fails Damaged {
  proved require used <= literals.size
  claim if succeeds { format.length_at(literals, old used, code) == (result, used) }
  claim if fails reason { format.length_at(literals, old used, code) fails reason }

  if code < long_code { return code }

  var end: Int = used
  extra = leb128.read(literals, edit end) else fail :bad_length
  used = end
  long_code + (Size.of(extra) else fail :bad_length)
}
