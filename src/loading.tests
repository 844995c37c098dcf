import system { FakeDisk }
import ./block { Block }
import ./plain { plain_points }

with Fs, Disk, FileInfo, FileControl = FakeDisk.new()

const thresholds = Thresholds { cutoffs: [0.0001, 1, 50], stockpile: 0.5 }

fn read_saved(sizes: Sizes) -> Pit {
  inputs.with_input("blocks", "blocks", (take input) => read_pit(input, thresholds, sizes))
}

fn read_in_batches(lines: [Text], batch_bytes: Size) -> Pit {
  io.save("blocks", "level,wet_kg,moisture,ni,fe,sio2,mgo,al2o3\n{lines.join("\n")}")
  sizes = each(Sizes { span: batch_bytes, piece: 20 }, Sizes { piece: batch_bytes })
  read_saved(sizes)
}

fn line_of(level: Int, block: Block) -> Text {
  shares =
    ([block.moisture] + block.grades[..]).map(ppm => "{ppm / 10_000}.{(ppm % 10_000).zero_pad(4)}")
  "{level},{block.wet_kg},{shares.join(",")}"
}

test "every block counts once, wherever the batches end" (
  first: Block,
  others: List<Block>,
  size: u8,
) {
  blocks = [first] + others
  pit = read_in_batches(List.filled_by(blocks.size, i => line_of(i % 3, blocks[i])), Int(size) + 1)
  expect pit.curve_of(pit.levels).points == plain_points(blocks, thresholds)
}

test "the first bad line is the one that's reported, whichever batch finishes first" (size: u8) {
  var lines: List<Text> = List.filled(40, "1,1,1,1,1,1,1,1")
  (lines[3], lines[20], lines[21], lines[39]) = ("", "1", "1,2", "1,2,3")
  expect read_in_batches(lines, Int(size) + 1) fails BadInput {
    message: "blocks, line 22: the header has 8 cells, but this line has 1",
  }
}

test "a line that's too long is refused by its number, however it's cut short" {
  set_time_limit(120s)
  row = "1,1,1,1,1,1,1,1"
  long = row + " ".repeat(each(1_000_001 - row.size, 1_500_000))
  expect read_in_batches([row, "", long, "1"], each(20, 1_200_000)) fails BadInput {
    message: "blocks, line 4: the line has more than 1,000,000 bytes",
  }
}

test "cores that take turns in any order count every block once, or fail with the disk" {
  blocks = List.filled_by(100, i => Block {
    wet_kg: u32(1000 + i),
    moisture: 1,
    grades: [u32(i * 500); 5],
  })

  lines = List.filled_by(blocks.size, i => line_of(i % 3, blocks[i]))
  io.save("blocks", "level,wet_kg,moisture,ni,fe,sio2,mgo,al2o3\n{lines.join("\n")}")
  sizes = each(Sizes { span: 300, piece: 128 }, Sizes { piece: 128 })
  simulate(() => {
    pit = read_saved(sizes) catch io.Error(_) { return }
    expect pit.curve_of(pit.levels).points == plain_points(blocks, thresholds)
  })
}
