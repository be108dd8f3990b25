import ./bake { bake }
import ./census { Census }
import ./effect { Workable }
import ./version { Version }

test "every sample can be edited, and all but the blank one have something to thin" {
  sample = each(Sample.all)
  effect = sample.effect()
  peak = Census.of(Version.whole(bake(effect)), effect.length()).peak()
  expect Workable.of(effect) is not none
  expect (peak > effect.limit) == (sample != :blank)
}

test "every preset makes some particles" {
  var effect = Sample.blank.effect()
  _ = effect.add(each(Preset.all).emitter())
  expect bake(effect).particles.size >= 50
}

test "every sample's clips are on its timeline" {
  effect = each(Sample.all).effect()
  expect effect.emitters.all(emitter => emitter.clip.end <= effect.length())
}
