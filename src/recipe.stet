// What a cook asks to have tried, in millimeters and pascals.
import ./dessert { Dessert }
import ./mould { Mould }
import ./ranges { Drop, Firmness, Length, Nudge, ParticleCount, StepTime }
import ./volume { Volume }

pub type Shape = mould(Mould) | dessert(Dessert)

pub data Recipe {
  shape: Shape,
  width: Length,
  height: Length,
  firmness: Firmness,  // of any layer that has none of its own
  drop: Drop,
  nudge: Nudge,
  particles: ParticleCount,
  step: StepTime? = none,  // the longest safe one, if it's none
} where if shape is :dessert(own) { width == own.width() and height == own.height() } else { true }

// Returns each layer's firmness, from the plate upward.
pub fn Recipe.firmnesses(self) -> List<Firmness> {
  match @shape {
    :mould(_) => [@firmness]
    :dessert(own) => own.layers.map(layer => layer.firmness else @firmness)
  }
}

// A mould's is only an estimate.
pub fn Recipe.volume(self) -> Volume {
  match @shape {
    :dessert(own) => Volume.of(own.layers)
    :mould(mould) => {
      samples = 32
      box = i128(@width) * @width * @height * 1_000_000_000
      Volume { twelfths: 12 * (box * mould.count_points(samples, samples) / samples.pow(3)) }
    }
  }
}

// Why a recipe can't be run.
pub table Refusal | explanation: Str {
  too_coarse      | "there aren't enough particles for 4 across the mould and 4 up it"
  step_too_short  | "the step is so short that gravity would be lost in rounding. Fewer particles or a softer jelly allow a longer one."
  step_too_long   | "overflow: the step is so long that its forces don't fit their numbers"
}
