// Merges the properties into one record for each code. The codes are kept as runs, so the work
// depends on the number of ranges, and not on the number of codes that they cover.
//
// This file has the finished records. tracks.stet and sweep.stet have the two steps that make them.

part tracks, sweep, proofs/tracks, proofs/sweep

import masks
import cursor/low_bits { low_mask }
import ./format { CodeLimit, Field }
import ./ranges { Property, checked_order, max_code }
import ./runs { Run, are_runs, id_at, run_at, runs_rise, start_of, use_all_ids }
import ./word_set { WordSet, key_in }

// A record's bits are kept in words, which each hold some whole fields. This many bits can be
// written with one store, wherever they start.
pub const max_word_bits = 56

pub type WordWidth = Int where 0 <= it <= max_word_bits

// A record has one value for each property, and is already packed as an image will have it.
pub data Records {
  fields: List<Field>,
  word_widths: List<WordWidth>,
  default: List<u64>,

  // Every code from here on has the default, so a table needn't store it.
  code_limit: CodeLimit,

  // The distinct records, end to end, in order of first use. A record's id is its position.
  words: List<u64>,
  count: Size,

  // The id for each code below code_limit.
  runs: List<Run>,
  places: ProofOnly<List<Place>>,
}

// Where a field is in a record's words.
pub data Place { word: Size, shift: WordWidth }

pub spec fn Records.record(self, id: Int) -> [u64] { key_in(@words, id, @word_widths.size) }

// Returns the value that a record has for one property.
pub spec fn Records.value(self, record: [u64], property: Int) -> i32 {
  field = @fields.get(property) else return 0
  place = @places.get(property) else return 0
  field.value_of(bits_in(record.get(place.word) else 0, place.shift, field.width))
}

pub spec fn bits_in(word: u64, shift: WordWidth, width: Int) -> u64 {
  (word >> shift) & low_mask(width)
}

pub spec fn fits(record: [u64], widths: [WordWidth]) -> Bool {
  record.size == widths.size and every at, word in record { word >> widths[at] == 0 }
}

// Whether a record's words, put end to end, have each field where an image needs it.
pub spec fn Records.has_places(self) -> Bool {
  @fields.size < 1 << 32
    and @places.size == @fields.size
    and @word_widths.sum() == format.record_width(@fields)
    and every at, place in @places {
      place.word < @word_widths.size
        and place.shift + @fields[at].width <= @word_widths[place.word]
        and @word_widths[..place.word].sum() + place.shift == format.offset(@fields, at)
    }
}

pub spec fn Records.is_valid(self) -> Bool {
  @has_places()
    and @count <= @code_limit
    and are_runs(@runs, @code_limit, @count)
    and use_all_ids(@runs, @runs.size, @count)
    and @words.size == @count * @word_widths.size
    and fits(@default, @word_widths)
    and every id in 0..@count { fits(@record(id), @word_widths) }
}

// Returns one property of a code.
pub spec fn Records.value_of(self, code: Int, property: Int) -> i32 {
  @value(if 0 <= code < @code_limit { @record(id_at(@runs, code)) } else { @default }, property)
}

pub fn merge(properties: [Property]) -> Records {
  // A plain `require` would keep a Table in a const from being released. AGENTS.md says why.
  proved require properties.size < 1 << 32
  claim never panics
  claim if succeeds { result.is_valid() and result.fields.size == properties.size }
  claim if succeeds {
    every at, property in properties {
      every code: Int { result.value_of(code, at) == property.given(code) }
    }
  }

  // No record has two ids, which would keep equal blocks from being shared.
  claim if succeeds {
    word_set.are_distinct(result.words, result.count, result.word_widths.size)
  }

  var tracks = properties.map(Track.new)
  word_widths = place_fields(edit tracks)
  spec plan = Plan { tracks, word_count: word_widths.size }
  prove every at, track in tracks {
    track.is_valid() and track.is_at(0) and identical(track.property, properties[at])
  }

  var default = List.filled(word_widths.size, u64(0)), code_limit = 0
  for at, track in tracks {
    invariant default.size == plan.word_count and 0 <= code_limit <= max_code + 1
    invariant every word, bits in default { bits == plan.word(at, word, -1) }
    invariant (every done in 0..at { tracks[done].end <= code_limit })
      and (at > 0 or code_limit == 0)

    default[track.word] ^= track.bits_of(track.value)
    code_limit = max(code_limit, track.end)
  }

  var distinct = WordSet.new(default.size)
  runs = sweep(edit tracks, default, code_limit, edit distinct, proof_only(plan))
  records = Records {
    fields: tracks.map(track => track.field),
    word_widths,
    default,
    code_limit,
    count: distinct.size,
    words: distinct.into_words(),
    runs,
    places: proof_only(plan.tracks.map(track => Place { word: track.word, shift: track.shift })),
  }

  prove records.fields == fields_of(plan.tracks)
  proof records_give_values(records, plan)
  records
}
