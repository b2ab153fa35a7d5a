import io
import system { FakeDisk }
import ./schema { Rules }

with Fs, Disk, FileInfo, FileControl = FakeDisk.new()

const headless = Format { dialect: Dialect {}, has_header: false }

fn source_of(name: Str, lines: [Text]) -> Source {
  io.save("./{name}", lines.join("\n"))
  Source.new(name, io.reader("./{name}"), Dialect {}, 64)
}

test "few records wait in the table if the order is the same, even if one file is far larger" {
  ids = List.filled_by(500, id => id.zero_pad(3))
  var inputs = Inputs {
    old_source: source_of("a", ids),
    new_source: source_of("b", ids.map(id => "{id},a remark that is ignored")),
  }

  fields = Schema.new(["1"], ["1", "2"], Rules { ignored: ["2"] })
  var totals = Totals { tally: Tally.new() }
  while inputs.next_job() is some(job) {
    totals.add(encode(job, headless, fields))
    remainder = totals.tally.finish()
    waiting = remainder.leftovers()
    expect waiting.in_old.size + waiting.in_new.size <= 16  // This is one block of the old file.
  }

  expect totals.old_records == 500 and totals.new_records == 500
}

test "copies cancel across blocks, after the shorter file has ended" {
  ids = List.filled_by(200, id => "{id}")
  inputs = Inputs {
    old_source: source_of("a", ids.repeat(3)),
    new_source: source_of("b", ids.reversed().repeat(2)),
  }

  remainder = run(inputs, headless, Schema.new(["1"], ["1"], Rules {})).tally.finish()
  leftovers = remainder.leftovers()
  expect leftovers.in_new.is_empty()
  expect leftovers.in_old.map(leftover => leftover.copies) == List.filled(200, 1)
}
