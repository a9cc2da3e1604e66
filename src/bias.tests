import ./weighings { Weights }

// Each letter is a load: h is high, l is low, a dot agrees and ? wasn't weighed. A capital has an
// unusually heavy deposit.
fn runs(
  loads: Str,
  limits: Limits = Limits {},
  held_back: Bool = false,
) -> List<(Size, Size, Direction)> {
  weighings = loads.bytes.map(letter => {
    if letter == '?' { return Weighing.skipped(:not_weighed) }
    charged = match letter {
      'h' | 'H' => 60_000
      'l' | 'L' => 40_000
      else => 50_000
    }

    :compared(Weights { charged, hauled: 50_000, may_hold_heavy: letter is 'H' | 'L' })
  })

  biased_runs(weighings, limits)
    .filter(run => run.is_held_back == held_back)
    .map(run => (run.start, run.end, run.direction))
}

test "three emptyings in a row that disagree the same way are a bias" {
  expect runs(".hhh.") == [(1, 4, :high)]
  expect runs("hhhhlll") == [(0, 4, :high), (4, 7, :low)]
}

test "emptyings that are too few, apart or opposed aren't a bias" {
  expect runs(each("", "hh", "hh.hh", "hh?hh", "hhlhh", "hlhlhl", "...", "???")) == []
  expect runs("hhh", Limits { run_length: 4 }) == []
}

test "a heavy deposit can't complete a bias, or join two halves of one" {
  expect runs(each("H", "hhH", "hHh", "Lll", "hhHhh")) == []
}

test "a bias that stands without any one heavy deposit is reported whole" {
  expect runs("hhhH") == [(0, 4, :high)]
  expect runs("hHhhh") == [(0, 5, :high)]
  expect runs("HHHHHH") == [(0, 6, :high)]
}

test "a bias is held back only if it's long enough, and isn't reported" {
  expect runs("hHh.hhhH.llLll", held_back: true) == [(0, 3, :high), (9, 14, :low)]
  expect runs(each("H", "hH", "hH.h", "hHl", "hhh", "hHhhh"), held_back: true) == []
}
