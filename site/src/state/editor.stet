// The effect that's being edited.
import ../rules/samples { Sample }

pub var effect = Sample.victory.effect()
