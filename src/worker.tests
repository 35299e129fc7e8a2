// A worker who knows only the printed words. This calls none of the program's code.

// Returns what's left on each cluster, in order of size. The worker starts from the far end of the
// branch, and panics at words that aren't known or can't be obeyed.
pub fn follow(words: Str, start: [Int]) -> List<Int> {
  sentence = words.replace(".", "")
  left: List<Int> = match sentence.words().list() {
    ["No", "fruit"] if start.is_empty() => []
    ["Leave", "it", "as", "it", "is"] => copy start
    ["Pull", "off", "every", "apple"] => start.map(_ => 0)
    ["Thin", "every", "cluster", "to", most] => start.map(size => min(size, number(most)))
    ["Leave", most, "on", "1", "cluster", ..] => leave(start, number(most), 1, rest(words))
    ["Leave", most, "on", "each", "of", count, "clusters", ..] => {
      leave(start, number(most), number(count), rest(words))
    }
    else => panic("the worker doesn't understand")
  }

  left.sorted()
}

fn number(word: Str) -> Int { word.to_int() else panic("that isn't a number") }

// Returns how many apples the second sentence leaves on each of the other clusters.
fn rest(words: Str) -> Int {
  if words.ends_with(". Strip the rest.") { return 0 }
  (_, some(ending)) = words.cut_text(". Thin the rest to ") else panic("what about the rest?")
  number(ending.trim_suffix("."))
}

fn leave(start: [Int], most: Int, count: Int, others: Int) -> List<Int> {
  var left = List<Int>(), to_find = count
  for size in reverse start {
    if to_find > 0 and size >= most {
      left.push(most)
      to_find -= 1
    } else {
      left.push(min(size, others))
    }
  }

  if to_find > 0 { panic("too few clusters are that large") }
  left
}
