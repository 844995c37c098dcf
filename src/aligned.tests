import unicode

test "it prints what the general formatter does" (rows: List<(u8, u32, Int)>) {
  cells: List<List<Text>> = [["a", "b b b", "c"]] + rows.map(((a, b, c)) => ["{a}", "{b}", "{c}"])
  var figures = Table.new(3)
  for cell in cells.flatten() { figures.add((edit out) => out.extend(cell)) }
  expect figures.text() == unicode.format_table(cells, [:right, :right, :right])
}
