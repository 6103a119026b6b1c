import ./samples { log_between }

// Lays logs out on a trunk of 100 cm.
fn laid_out(spans: [(Int, Int)], kerf_cm: LengthCm = 2) -> Text {
  logs = spans.map(((from_cm, to_cm)) => log_between(from_cm, to_cm))
  pieces = pieces_around(logs, 100, kerf_cm)
  pieces.map(piece => "{piece.kind.name} {piece.from_cm}-{piece.to_cm}").join(", ")
}

test "a trunk that's all waste or all log needs no cut" {
  expect laid_out([]) == "waste 0-100"
  expect laid_out([(0, 100)]) == "log 0-100"
}

test "two logs share a cut" {
  expect laid_out([(0, 40), (42, 100)]) == "log 0-40, saw_cut 40-42, log 42-100"
}

test "waste is sawn off both ends of a log" {
  expect laid_out([(10, 50)]) == "waste 0-8, saw_cut 8-10, log 10-50, saw_cut 50-52, waste 52-100"
  expect laid_out([(0, 40), (45, 100)])
    == "log 0-40, saw_cut 40-42, waste 42-43, saw_cut 43-45, log 45-100"
}

test "wood that's thinner than the saw is shaved off" {
  expect laid_out([(1, 99)]) == "saw_cut 0-1, log 1-99, saw_cut 99-100"
  expect laid_out([(0, 40), (43, 100)]) == "log 0-40, saw_cut 40-42, saw_cut 42-43, log 43-100"
}

test "a saw of no width still has its cuts listed" {
  expect laid_out([(10, 40), (40, 100)], kerf_cm: 0)
    == "waste 0-10, saw_cut 10-10, log 10-40, saw_cut 40-40, log 40-100"
}
