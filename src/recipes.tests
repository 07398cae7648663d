// For tests that need a recipe, or a setup and its particles.
import ./dessert { Dessert }
import ./filling
import ./particle { Particle }
import ./ranges { ParticleCount }
import ./recipe { Recipe }
import ./setup { Setup }

pub const cube = Recipe {
  shape: :mould(:cube),
  width: 100,
  height: 100,
  firmness: 5000,
  drop: 20,
  nudge: 100,
  particles: 1000,
}

pub fn recipe_of(own: Dessert, particles: ParticleCount) -> Recipe {
  Recipe { ..cube, shape: :dessert(own), width: own.width(), height: own.height(), particles }
}

pub fn setup_of(file: Str, particles: ParticleCount = 1000) -> Setup {
  Setup.new(recipe_of(dessert.parse("", file), particles))
}

pub fn particles_of(setup: Setup) -> List<Particle> {
  var particles = List<Particle>()
  filling.each_particle(setup, particle => particles.push(particle))
  particles
}
