import system { FakeDisk }
import ./helpers
import ./leftovers { Leftovers }
import ./schema { Rules }
import ./source { Source }

with Fs, Disk, FileInfo, FileControl = FakeDisk.new()

const headless = Format { dialect: Dialect {}, has_header: false }

fn save(name: Str, lines: [Text]) { io.save("./{name}", lines.join("\n")) }

// Cancels the files a and b, which have one column, in small blocks. Returns the signed count and
// the line of each leftover.
fn cancel_files(core_count: Size) -> List<(Int, Int)> {
  inputs = Inputs {
    old_source: Source.open("a", "a", Dialect {}, 64),
    new_source: Source.open("b", "b", Dialect {}, 64),
  }

  totals = run(inputs, headless, Schema.new(["1"], ["1"], Rules {}), core_count)
  helpers.listed(Leftovers.new(totals.shards)).map(((_, count, line)) => (count, line))
}

test "copies cancel across blocks, after the shorter file has ended" {
  ids = List.filled_by(200, id => "{id}")
  save("a", ids.repeat(3))
  save("b", ids.reversed().repeat(2))
  expect cancel_files(each(1, 3)).map(leftover => leftover.0) == List.filled(200, 1)
}

test "lines are counted across blocks, and inside quotes" {
  save("a", List.filled_by(100, id => "\"{id}\n\""))
  save("b", [])
  expect cancel_files(2) == List.filled_by(100, id => (1, 1 + 2 * id))
}

test "however the cores take turns, the leftovers and their lines are those of one core" {
  save("a", List.filled_by(150, line => "{line * line % 23}"))
  save("b", List.filled_by(120, line => "{line * 7 % 19}"))
  expected = cancel_files(1)
  simulate(only: [], () => { expect cancel_files(3) == expected })
}

test "however the cores take turns, the flaw that's reported is the first in counting order" {
  ids = List.filled_by(100, id => id.zero_pad(3))
  save("a", ids[..70] + ["1,2"] + ids)
  save("b", ids[..50] + ["1,2"] + ids[..20] + ["1\""])
  simulate(only: [], () => {
    expect cancel_files(3) fails BadInput { file: "b", line: 51, .. }
  })
}
