// Lets a claim say what a visitor was given, which it can't ask of the visitor itself. A Visits
// takes no room, and only grows when the visitor is called.
//
// The readers never get the caller's visitor, only a closure that passes it to `visit`. So if one
// of them makes an extra call, or doesn't pass the closure on, the Visits shows it.

import ./lines { bits_of }
import ./transcripts { Record }

spec data Given { bits: List<Int> }

pub type Visits { given: ProofOnly<Given> }

pub spec fn Visits.numbers(self) -> [Int] { @given.bits }

pub inline fn Visits.new() -> Visits {
  claim result.numbers() == []

  Visits { given: proof_only(Given { bits: [] }) }
}

pub inline fn Visits.visit(edit self, value: F64, visitor: fn(F64)) {
  claim @numbers() == (old self).numbers() + [value.bits()]

  visitor(value)
  @given = proof_only(Given { bits: @given.bits + [value.bits()] })
}

spec data GivenRecords { records: List<Record> }

// This does the same for a stream of records.
pub type RecordVisits { given: ProofOnly<GivenRecords> }

pub spec fn RecordVisits.records(self) -> [Record] { @given.records }

pub inline fn RecordVisits.new() -> RecordVisits {
  claim result.records() == []

  RecordVisits { given: proof_only(GivenRecords { records: [] }) }
}

pub inline fn RecordVisits.visit(edit self, line: Int, values: [F64], visitor: fn(Int, [F64])) {
  spec record = Record { line, numbers: bits_of(values) }
  claim @records() == (old self).records() + [record]

  visitor(line, values)
  @given = proof_only(GivenRecords { records: @given.records + [record] })
}
