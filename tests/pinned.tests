// Checks that placements are still those in pinned.txt, which describes its own format.
import replicas { Device, Rule, Spread, Tree }
import xxh

const pinned: [u8] = embed "pinned.txt"

fn number(word: Str) -> Size { word.to_int() else panic("not a number") }

fn device(word: Str) -> Device {
  (place, weight) = word.cut(':')
  names: List<Text> = place.split('/').map(name => "{name}")
  last = names.size - 1
  Device { path: names[..last], name: names[last], weight: u32(number(weight else "1")) }
}

fn grid(fan_outs: [Str]) -> List<Device> {
  var paths: List<List<Text>> = [[]]
  for fan_out in fan_outs {
    paths = paths.flat_map(path => List.filled_by(number(fan_out), n => path + ["{n}"]))
  }

  List.filled_by(paths.size, n => {
    Device { path: paths[n][..fan_outs.size - 1], name: "d{n}", weight: u32(1 + n % 5) }
  })
}

fn spread(word: Str) -> Spread {
  if word.cut_text(">=") is (level, some(count)) { return :at_least(number(count), level) }
  (level, count) = word.cut_text("<=")
  :at_most_per(number(count else panic("not a part of a rule")), level)
}

fn placed(tree: Tree, key: [u8], rule: Rule) -> Text { tree.place(key, rule).devices().join(" ") }

fn hash_of_placements(tree: Tree, count: Size, rule: Rule) -> Text {
  var all = ""
  for n in 0..count {
    key = concat(["{n}", List.filled_by(n % 300, at => u8.wrap(n + 7 * at))])
    all.add("{placed(tree, key, rule)}\n")
  }

  xxh.xxh64(all).hex(16)
}

test "every pinned key still gets the same devices" {
  var levels = List<Text>(), devices = List<Device>(), rule = Rule { copies: 1 }
  var tree = Tree.new(levels, devices)
  text = pinned.utf8_lossy()
  for line in text.lines() {
    if line.is_empty() or line.starts_with("#") { continue }
    question = line.cut_text(" =>").0
    words = question.words().list()
    match words[0] {
      "levels" => {
        levels = words[1..].map(word => "{word}")
        devices.clear()
      }
      "devices" | "grid" => {
        devices.append(if words[0] == "grid" { grid(words[1..]) } else { words[1..].map(device) })
        tree = Tree.new(levels, devices)
      }
      "down" => for name in words[1..] { tree.mark_down(name) }
      "rule" => rule = Rule { copies: number(words[1]), spread: words[2..].map(spread) }
      "key" => {
        (key, times) = (words.get(1) else "").cut('*')
        expect line == "{question} => {placed(tree, key.repeat(number(times else "1")), rule)}"
      }
      "keys" => expect line == "{question} => {hash_of_placements(tree, number(words[1]), rule)}"
      else => expect words[0] == "logarithms"
    }
  }
}
