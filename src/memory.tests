// These check memory.stet's arithmetic against the runtime's own thresholds. test/memory.py tries
// the rules on the built server.
import serving { Split }

test "the margin stops updates at 76% of the limit" {
  expect (Split.cut.of(limit()) - margin()) / (limit() / 100) == 76
}

test "a growing buffer of input fits in what a connection may hold at 84% of the limit" {
  left = Split.calls.of(limit()) - limit() / 100 * 84
  expect 3 * safe_input_size() <= left / 8
}
