import ./layout { Device, Layout }

fn is_close(hash: u64) -> Bool {
  exact = 64.0 - F64(hash | 1).log2()
  (F64(minus_log2(hash)) / F64(one) - exact).abs() < 0.000_003
}

test "the logarithm is close to the exact one" (number: u64) {
  expect is_close(number) and is_close(splitmix.mix(number))
}

expect is_close(0) and is_close(u64.max_value()) and minus_log2(u64.max_value()) >= 0

const pinned: [u8] = embed "tests/pinned.txt"

test "the logarithms are the pinned ones, to the last bit" {
  var all = ""
  for n in 0..20_000 { all.add("{minus_log2(splitmix.mix(u64(n)) >> (n % 64))}\n") }
  expect pinned.contains("\nlogarithms 20000 => {xxh.xxh64(all).hex(16)}\n")
}

test "siblings come first in proportion to their weights" {
  layout = Layout.new(
    [],
    [
      Device { name: "a", path: [], weight: 1 },
      Device { name: "b", path: [], weight: 3 },
      Device { name: "c", path: [], weight: 6 },
    ],
  )

  var wins = [0, 0, 0]
  for n in 0..10_000 {
    winner = delays(layout.branches[1..], hash_key("key {n}")).find(0) else panic("nobody won")
    wins[winner] += 1
  }

  // The margin is three standard deviations of the largest count.
  for at, expected in [1000, 3000, 6000] { expect (wins[at] - expected).abs() < 150 }
}
