import ./parser

test "a faulty file with spare or shared bytes gives way to one without, in either order" {
  layout = parser.parse(`allow trailing allow overlap record r { v: u8 in 1  o: u8  d: u8 at o }`)
  plain: List<u8> = [2, 2, 0]
  other = each<List<u8>>([2, 2, 0, 0], [2, 0])
  files = each<List<List<u8>>>([plain, other], [other, plain])
  expect select(layout, files, cases.wanted(layout)).map(example => example.bytes) == [plain]
  expect select(layout, [other], cases.wanted(layout)).map(example => example.bytes) == [other]
}
