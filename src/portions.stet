// Logs are cut into portions, which are the unit that's planned, sent, stored and freed.
import ./mission { ByteCount, FileId, PortionBytes }

pub data Portion { file: FileId, index: Int }

Portion is Ordered

// A portion's bytes are `head`, and then zeros up to `size`. A real log's are all in `head`. A
// portion of zeros holds just its first byte, so that weather has something to damage.
pub data Contents { size: Size, head: List<u8> } where 1 <= head.size <= size

// The nodes pass a portion's bytes around without copying them.
pub type Payload = Frozen<Contents>

pub fn payload_of(bytes: [u8]) -> Payload { Frozen.of(Contents { size: bytes.size, head: bytes }) }

const zero_block = List.filled(65_536, u8(0))

// Passes all of the bytes to `add`, in pieces.
pub fn Contents.write<E>(self, add: fn([u8]) fails E) {
  add(@head)
  for at in @head.size..@size by zero_block.size { add(zero_block.first_items(@size - at)) }
}

// These are the portion's own bytes. `logs` has the portions of each file.
pub spec fn is_original(logs: [List<Payload>], portion: Portion, payload: Payload) -> Bool {
  logs.get(portion.file) is some(log) and log.get(portion.index) == payload
}

// Consecutive portions of one file.
pub data Run { file: FileId, first: Int, count: Size }

pub spec fn Run.holds(self, portion: Portion) -> Bool {
  portion.file == @file and @first <= portion.index < @first + @count
}

pub spec fn covers(runs: [Run], portion: Portion) -> Bool {
  any run in runs { run.holds(portion) }
}

// How many times the runs list a portion.
pub spec fn copies(runs: [Run], portion: Portion) -> Int { runs.count(run => run.holds(portion)) }

pub fn total(runs: [Run]) -> Int { runs.sum(run => run.count) }

pub fn expand(runs: [Run]) -> List<Portion> {
  claim every portion: Portion { result.has(portion) == covers(runs, portion) }
  claim every portion: Portion {
    result.count(each => each == portion) == copies(runs, portion)
  }

  var listed = List<Portion>()
  for done, run in runs {
    for index in run.first..run.first + run.count {
      invariant every portion: Portion {
        listed.count(each => each == portion)
          == copies(runs[..done], portion)
            + (if portion.file == run.file and run.first <= portion.index < index { 1 } else { 0 })
      }

      listed.push(Portion { file: run.file, index })
    }
  }

  listed
}

// Joins neighbors into runs, and keeps their order.
pub fn runs_of(portions: [Portion]) -> List<Run> {
  var runs = List<Run>()
  for portion in portions { add_to_runs(edit runs, portion) }
  runs
}

// Puts a portion at the end, as part of the last run if it comes next in that.
pub fn add_to_runs(edit runs: List<Run>, portion: Portion) {
  if runs.last() is some(last)
      and last.file == portion.file
      and last.first + last.count == portion.index {
    runs[runs.size - 1].count += 1
  } else {
    runs.push(Run { file: portion.file, first: portion.index, count: 1 })
  }
}

// The runs of those of a file's `count` portions whose indexes pass the test.
pub fn runs_where(file: FileId, count: Int, is_chosen: fn(Int) -> Bool) -> List<Run> {
  claim every run in result { run.file == file }
  claim every portion: Portion {
    copies(result, portion)
      == if portion.file == file and 0 <= portion.index < count and is_chosen(portion.index) {
        1
      } else {
        0
      }
  }

  var runs = List<Run>(), first = 0
  for index in 0..=count {
    invariant 0 <= first <= index and every each in first..index { is_chosen(each) }
    invariant every portion: Portion {
      copies(runs, portion)
        == if portion.file == file and 0 <= portion.index < first and is_chosen(portion.index) {
          1
        } else {
          0
        }
    }

    if index < count and is_chosen(index) { continue }
    if first < index { runs.push(Run { file, first, count: index - first }) }
    first = index + 1
  }

  runs
}

pub fn split(contents: [u8], portion_bytes: PortionBytes) -> List<Payload> {
  contents.chunks(portion_bytes).map(chunk => payload_of(chunk))
}

// The portions of a file of zeros. They take the same time and memory whatever their size.
pub fn zeros(bytes: ByteCount, portion_bytes: PortionBytes) -> List<Payload> {
  whole = Frozen.of(Contents { size: portion_bytes, head: [0] })
  var payloads = List.filled(bytes / portion_bytes, whole)
  rest = bytes % portion_bytes
  if rest > 0 { payloads.push(Frozen.of(Contents { size: rest, head: [0] })) }
  payloads
}
