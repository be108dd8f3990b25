import ./helpers { effect_of, plain_burst, plain_emitter }

fn spans(effect: Effect?) -> List<(Int, Int)>? {
  (try effect).emitters.map(it => (Int(it.clip.start), Int(it.clip.end)))
}

test "an effect that just fits is left alone, and one more frame is cut off" {
  // Each frame sends 10, which come to 500 with their bursts.
  bursts = [plain_burst(49, 9)]
  full = effect_of([plain_emitter(0, end: 60, rate: 600, bursts: bursts)])
  expect fitted(full) == full
  expect fitted(effect_of([plain_emitter(0, end: 61, rate: 600, bursts: bursts)])) == full
}

test "every clip is cut at the same frame, and one that starts later keeps its first frame" {
  effect = effect_of([
    plain_emitter(0, end: 180, rate: 600, bursts: [plain_burst(49, 9)]),
    plain_emitter(1, end: 20),
    plain_emitter(2, start: 30, end: 100),
    plain_emitter(3, start: 150, end: 170),
  ])

  expect spans(fitted(effect)) == [(0, 59), (0, 20), (30, 59), (150, 151)]
}

test "a muted emitter is cut too, so that there's room to unmute it" {
  var effect = effect_of([plain_emitter(0, end: 180, rate: 600, bursts: [plain_burst(49, 9)])])
  effect.emitters[0].is_muted = true
  expect spans(fitted(effect)) == [(0, 60)]
}

test "an effect is only refused if its clips' first frames have too many" {
  // Each particle comes to 3,661 with its bursts, so 8 fit.
  bursts = [plain_burst(60, 9), plain_burst(60, 9)]
  expect spans(fitted(effect_of([plain_emitter(0, rate: 480, bursts: bursts)]))) == [(0, 1)]
  expect fitted(effect_of([plain_emitter(0, rate: 481, bursts: bursts)])) is none
}
