import ./network { BadLine }

// A triangle, a second trail from a to b, and a ring whose name looks like an arrow.
const triangle = """
  junction a b c
  trail ab a b 1
  trail bc b c 2
  trail ca c a 3
  trail ba b a 4
  trail -> c c 5
  close ba
  """

fn log_of(text: [u8], recent: Int = Int.max_value()) -> Log {
  var log = Log()
  log.add(text, Network.parse(triangle), recent)
  log
}

test "a walk is kept as its set of trails, wherever it goes" {
  log = log_of("""
    6\tc -ca-> a -ab-> b -bc-> c\t# 0 familiar
    0 a -ca-> c -bc-> b -ab-> a
    99999999999999999999999 b   -ba-> a -ba-> b
    7 b -bc-> c -->-> c
    """)
  expect log.walks.keys() == [[0, 1, 2], [3], [1, 4]]
  expect log.has([2, 0, 1]) and not log.has([0, 1]) and not log.has([0, 1, 2, 4])
}

test "blank lines, comments and headings aren't walks" {
  expect log_of("") == Log()
  expect log_of("\u{feff}# Autumn\r\n\r\n0 of 0 loops (seed 0)\r\n1 of 1 loop (seed 7) # x")
    == Log()
  expect log_of("1000 of 2,844,137,456 loops (seed 18446744073709551615)\n") == Log()
}

test "only the last walks make trails familiar, and all are remembered" {
  text = "1 a -ab-> b\n2 b -bc-> c\n1 of 1 loop (seed 1)\n3 c -ca-> a\n\n3 c -ca-> a\n# The end"
  familiar: List<List<Size>> = [[], [2], [2], [1, 2], [0, 1, 2], [0, 1, 2]]
  for recent, trails in familiar {
    log = log_of(text, recent)
    expect log.familiar.keys() == trails and log.walks.size == 3
  }
}

fn mistake_in(line: [u8]) -> Mistake? {
  _ = log_of(concat(["# Old\n", line, "\n1 a -ab-> b\n"]), 0) catch BadLine { number, mistake } {
    expect number == 2
    return mistake
  }

  none
}

test "a line that isn't a walk or a heading is a mistake, even among the old walks" {
  expect mistake_in(
    each(
      "5",
      "5 a",
      "5 a -ab->",
      "5 a -ab-> b -bc->",
      "a -ab-> b",
      "-5 a -ab-> b",
      "1.5 a -ab-> b",
      "5 a ab b",
      "5 a -ab- b",
      "5 a ab-> b",
      "5 a -> b",
      "5 a --> b",
      "total\t5",
    )
  ) == :bad_walk
  expect mistake_in(
    each(
      "1 of many loops (seed 1)",
      "1 of 2, loops (seed 1)",
      "x of 2 loops (seed 1)",
      "1 of 2 walks (seed 1)",
      "1 of 2 loops (seed )",
      "1 of 2 loops (seed 1",
      "1 of 2 loops (seed 1) 5 a",
    )
  ) is not none
  expect mistake_in([0xff]) == :not_text
  expect mistake_in("# Wet\r1 a -ab-> b") == :odd_line_break
}

test "an unknown name is a mistake, and so is a trail that doesn't join its junctions" {
  expect mistake_in("5 d -ab-> b") == :unknown_junction("d")
  expect mistake_in("5 a -ab-> bc") == :unknown_junction("bc")
  expect mistake_in("5 a -AB-> b") == :unknown_trail("AB")
  expect mistake_in("5 a -c-> b") == :unknown_trail("c")
  expect mistake_in("5 a -ab-> b -ca-> c") == :not_joined("ca", "b", "c")
  expect mistake_in("5 a -ab-> a") == :not_joined("ab", "a", "a")
  expect mistake_in("5 c -->-> a") == :not_joined("->", "c", "a")
}

test "damaged text is refused, or read as a sound log" (position: u8, new_byte: u8?) {
  var text = copy "1 of 2 loops (seed 3)\n5 a -ab-> b -bc-> c # d\n".bytes
  at = Int(position) % text.size
  if new_byte is some(byte) { text[at] = byte } else { text.truncate(at) }
  log = log_of(text) catch _ { return }
  expect log.walks.all(trails => trails == [0] or trails == [0, 1])
}
