import ./bake { bake }
import ./census { Census }
import ./effect { Workable }
import ./pair { Pair }
import ./version { Version }

test "every sample can be edited, and all but the blank one have something to thin" {
  sample = each(Sample.all)
  effect = sample.effect()
  peak = Census.of(Version.whole(bake(effect)), effect.length()).peak()
  expect Workable.of(effect) is not none
  expect (peak > effect.limit) == (sample != :blank)
}

test "every preset makes some particles" {
  var effect = Sample.blank.effect()
  _ = effect.add(each(Preset.all).emitter())
  expect bake(effect).particles.size >= 50
}

test "every sample's clips are on its timeline" {
  effect = each(Sample.all).effect()
  expect effect.emitters.all(emitter => emitter.clip.end <= effect.length())
}

test "at a sample's own limit, no emitter is short or ever vanishes" {
  effect = each(Sample.all).effect()
  pair = Pair.of(effect)
  (all, kept) = (Census.of(pair.original, 300), Census.of(pair.lighter, 300))
  for emitter in effect.emitters {
    expect kept.short_spans(all, emitter).is_empty()
    expect kept.lowest_share(all, emitter.id) is some(share) and share.percent >= 10
  }
}

test "every sample starts with No duds off" {
  expect not each(Sample.all).effect().emitters.any(emitter => emitter.has_no_duds)
}
