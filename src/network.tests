import ./faults { Trouble }
import ./portions { Portion }
import ./samples { downlink, mission_of }

// Its one pass sends a frame from 100 to 105, and another from 105 to 110.
fn sample() -> Mission { mission_of([], [downlink(100)]) }

fn under(conditions: Conditions) -> Network { Network([conditions, conditions], 1) }

fn with_fault(trouble: Trouble, start: Int, end: Int) -> Network {
  under(Conditions { faults: [Fault { trouble, start, end }] })
}

fn Network.arriving(edit self, mission: Mission, first_slot: Int, frames: [Frame]) -> List<Frame> {
  channel = @channel(mission, 0)
  List
    .filled_by(frames.size, at => @downlink(mission, channel, first_slot + at, frames[at]))
    .filter_map(frame => frame)
}

// Each frame that arrives, and whether it's intact.
fn received(take network: Network) -> List<(Int, Bool)> {
  frames = [0, 1].map(index => Frame(Portion { file: 0, index }, portions.payload_of([1, 2, 3])))
  network.arriving(sample(), 0, frames).map(frame => (frame.portion.index, frame.is_intact()))
}

test "a message takes the delay, and up to the jitter more" {
  var network = under(Conditions {})
  times = List.filled_by(1000, _ => network.arrivals(sample(), 1, 1000)).flat_map(each => each)
  expect times.size == 1000 and times.min() == 1200 and times.max() == 1250
}

test "a link loses and repeats messages" {
  var network = under(Conditions { loss: 50, duplication: 50 })
  counts = List.filled_by(100, _ => Int(network.arrivals(sample(), 0, 0).size))
  expect Set.of(counts) == Set.of([0, 1, 2])
}

test "losses and repeats come about as often as their percentages say" {
  percent = each(10, 50, 90)
  var lossy = under(Conditions { loss: percent })
  var repeating = under(Conditions { duplication: percent })
  var stormy = with_fault(:weather(percent), 0, 1)
  var lost = 0, repeated = 0, garbled = 0
  for _ in 0..10_000 {
    if lossy.arrivals(sample(), 0, 0).is_empty() { lost += 1 }
    if repeating.arrivals(sample(), 0, 0).size == 2 { repeated += 1 }
    if not stormy.is_heard(0, 0) { garbled += 1 }
  }

  // 200 is at least four standard deviations.
  for count in [lost, repeated, garbled] { expect (count - 100 * percent).abs() <= 200 }
}

test "a cut link loses what leaves or arrives meanwhile" {
  var network = with_fault(:link, 100, 200)
  expect [94, 95, 199, 200].map(now => network.arrivals(sample(), 0, now)) == [[99], [], [], [205]]
}

test "a fault spoils just the frames that it touches" {
  expect received(with_fault(:equipment, 0, 105)) == [(1, true)]
  expect received(with_fault(:equipment, 104, 106)) == []
  expect received(with_fault(:weather(100), 105, 200)) == [(0, true), (1, false)]
  expect received(with_fault(each(:weather(0), :link), 0, 200)) == [(0, true), (1, true)]
}

test "a damaged portion of zeros has the wrong bytes, and fails its checksum" {
  sent = Frame(Portion { file: 0, index: 0 }, portions.zeros(10, 10)[0])
  var network = with_fault(:weather(100), 0, 200)
  [frame] = network.arriving(sample(), 0, [sent]) else panic("a damaged frame still arrives")
  expect not frame.is_intact() and samples.joined([frame.payload]) != samples.joined([sent.payload])
}

test "a frame meets the faults of its own slot, even if the slots before it are empty" {
  frames: List<Frame> = [Frame(Portion { file: 0, index: 0 }, portions.payload_of([1]))]
  var network = with_fault(:equipment, 100, 105)
  expect network.arriving(sample(), 0, frames) == []
  expect network.arriving(sample(), 1, frames) == frames
}

// Sends a frame in the same slot many times, and says whether each got through. At 4 bytes a
// second, the slots go from 100 to 102.5, from then to 105, and so on.
fn tries(faults: [Fault], slot: Int, count: Int) -> List<Bool> {
  mission = mission_of([], [Pass { ..downlink(100), bytes_per_second: 4 }])
  frames: List<Frame> = [Frame(Portion { file: 0, index: 0 }, portions.payload_of([1]))]
  var network = under(Conditions { faults })
  List.filled_by(count, _ => network.arriving(mission, slot, frames) == frames)
}

// The share of one second's traffic that's left when each fault has taken its own.
fn share_left(faults: [Fault], second: Int) -> F64 {
  var left = 1.0
  for fault in faults {
    if fault.trouble is :weather(loss) and fault.start <= second < fault.end {
      left *= 1.0 - F64(loss) / 100.0
    }
  }

  left
}

test "a frame has the chance of the worst second in which any of it is sent" {
  for seed in 0..200 {
    var rng = random.new(seed)
    faults = List.filled_by(1 + rng.below(6), _ => {
      start = 99 + rng.below(6)
      samples.random_weather(edit rng, start, start + 3)
    })

    slot = rng.below(2)
    seconds = List.filled_by(10, byte => 100 + (10 * slot + byte) / 4)
    chance = seconds.map(second => share_left(faults, second)).min() else panic("it has bytes")
    caught = F64(tries(faults, slot, 2000).count(is_caught => is_caught))
    deviation = (2000.0 * chance * (1.0 - chance)).sqrt()
    expect (caught - 2000.0 * chance).abs() <= 4.0 * deviation
  }
}

test "30% weather on top of 30% garbles 51%, but next to it garbles 30%" {
  (start, percent) = each((101, 51), (102, 30))
  faults = [(100, 102), (start, 103)].map(((from, end)) => Fault {
    trouble: :weather(30),
    start: from,
    end,
  })

  // 200 is at least four standard deviations.
  expect (tries(faults, 0, 10_000).count(is_caught => not is_caught) - 100 * percent).abs() <= 200
}

test "a frame's luck doesn't depend on where the weather's pieces are listed" {
  for seed in 0..500 {
    var rng = random.new(seed)
    faults = List.filled_by(1 + rng.below(8), _ => samples.random_weather(edit rng, 95, 110))
    var pieces = samples.in_pieces(edit rng, faults)
    rng.shuffle(edit pieces)
    expect tries(pieces, 1, 50) == tries(faults, 1, 50)
  }
}

test "weather and equipment stop commands too" {
  var network = with_fault(each(:equipment, :weather(100)), 100, 101)
  expect [99, 100, 101].map(now => network.is_heard(0, now)) == [true, false, true]
}

test "each try at a command has its own luck" {
  var network = with_fault(:weather(50), 0, 100)
  times = List.filled_by(8000, _ => network.first_heard(0, 0, 3))

  // 200 is at least four standard deviations.
  for at, expected in [4000, 2000, 1000] {
    expect (times.count(time => time == at) - expected).abs() <= 200
  }

  expect (times.count(time => time is none) - 1000).abs() <= 200
}
