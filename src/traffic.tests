import ./helpers { date }
import ./history { Reads }
import ./plain

fn everywhere(size: Size, mean_reads: F64) -> Workload {
  Workload {
    volume: Span { start: 0, end: size },
    extents: Span { start: 0, end: size },
    mean_reads,
  }
}

// 2027-01-01 is a Friday. Every answer is also compared with the plain version's.
fn reads_on(day: Str, workloads: List<Workload>, seed: u64 = 1) -> List<Reads> {
  traffic = Traffic { workloads, start: date("2027-01-01"), month_end: 3 }
  size = workloads[workloads.size - 1].volume.end
  simulation = Simulation(traffic, seed)
  today = simulation.on(date(day))
  var reads = List<Reads>(), block = BlockReads()
  for start in 0..size by block_size {
    simulation.fill(today.near(Span { start, end: start + block_size }), start, edit block, _ => {})
    block.widen()
    reads.extend(block.wide)
  }

  expect reads[size..].all(n => n == 0)
  reads.truncate(size)
  expect reads.map(n => Int(n)) == plain.plain_reads(traffic, date(day), seed, size)
  reads
}

test "a workload has its mean, however large or small, and no extent gets five times that" {
  mean = each(0.25, 40.0, F64(patch.max_mean_reads))
  reads = reads_on("2027-01-01", [everywhere(100_000, mean)])
  expect 0.98 < F64(reads.sum(n => Int(n))) / 100_000.0 / mean < 1.02
  expect reads.all(n => F64(n) < 5.0 * mean.ceil())
}

test "a seed repeats its traffic, and a popular extent stays popular" {
  workloads: List<Workload> = [everywhere(200, 1000.0)]
  today = reads_on("2027-01-01", workloads)
  tomorrow = reads_on("2027-01-02", workloads)
  expect today == reads_on("2027-01-01", workloads)
  expect today != reads_on("2027-01-01", workloads, seed: 2) and today != tomorrow
  for i, n in today { expect 2 * tomorrow[i] <= 3 * n + 3 }
}

fn active_days(workload: Workload) -> List<Int> {
  date("2027-01-22")
    .through(date("2027-02-01"))
    .filter(day => reads_on("{day}", [workload]).any(n => n > 0))
    .map(day => Int(day.day))
}

test "a workload keeps to its days" {
  daily = everywhere(20, 100.0)
  expect active_days(Workload { ..daily, on: :weekdays }) == [22, 25, 26, 27, 28, 29, 1]
  expect active_days(Workload { ..daily, on: :month_end }) == [29, 30, 31]
  expect active_days(Workload { ..daily, from: date("2027-01-23"), until: date("2027-01-25") })
    == [23, 24, 25]
}

test "a drifting workload wraps around its own volume, and adds to the others" {
  drifting = Workload {
    volume: Span { start: 2, end: 8 },
    extents: Span { start: 1, end: 4 },
    mean_reads: 1_000_000.0,
    drift: 2,
  }

  for (day, picture) in [("01", "...xxx.."), ("02", ".....xxx"), ("03", "..xx...x")] {
    reads = reads_on("2027-01-{day}", [drifting])
    expect reads.map(n => if n > 0 { "x" } else { "." }).join("") == picture
    expect reads_on("2027-01-{day}", [drifting, drifting]).sum() > reads.sum()
  }
}

test "neighbors that share a block or a row keep their own backgrounds" (seed: u64, cut: u8) {
  ends = [0, 1 + Int(cut), 2040 + Int(cut), 2041 + Int(cut), 4200]
  workloads = List.filled_by(4, i => {
    volume = Span { start: ends[i], end: ends[i + 1] }
    Workload { ..everywhere(volume.size(), 3.0 - F64(i) * 0.9), volume }
  })

  expect reads_on("2027-01-05", workloads, seed).size == 4200
}
