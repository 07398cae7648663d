// The words that the tool prints. None of them depends on the number of threads or on the clock.
import ./dessert { Layer }
import ./recipe { Recipe }
import ./setup { Setup }
import ./share { Share }
import ./simulation { Tear }
import ./spot { Spot }
import ./trial { Damage, Outcome, Stopped }
import ./verdict { Ruling }
import ./view { Lens }
import ./volume { Volume }

pub fn heading(setup: Setup, particles: Int, steps: Int) -> Text {
  """
    {described(setup.recipe)}
    {particles.with_commas()} particles, {counted(steps, "step")} of {setup.units.step.micros().with_commas()} us
    """
}

fn described(recipe: Recipe) -> Text {
  size = "{recipe.width} mm wide and {recipe.height} mm tall"
  match recipe.shape {
    :mould(mould) => "Mould: {mould}, {size}. Firmness: {recipe.firmness.with_commas()} Pa"
    :dessert(own) => {
      var text = "Mould: {own.name}, {size}. Volume: {milliliters(own.layers)}"
      for at, firmness in recipe.firmnesses() {
        text.add("\nLayer {at + 1}: {own.layers[at].height} mm, {firmness.with_commas()} Pa, ")
        text.add(milliliters(own.layers[at..at + 1]))
      }

      text
    }
  }
}

fn milliliters(layers: [Layer]) -> Text { "{Volume.of(layers).milliliters().with_commas()} ml" }

pub fn side_view(setup: Setup, step: Int, jelly: [Share]) -> Text {
  seen = Lens.fitting(setup).draw(jelly)
  hidden = if seen.hidden > 0 {
    ", with {counted(seen.hidden, "particle")} out of view"
  } else {
    ""
  }

  "\nAt {seconds(setup.units.step * step)}{hidden}\n{seen.text}"
}

pub fn conclusion(setup: Setup, outcome: Outcome) -> Text {
  Ruling { verdict, pose, torn, seen_in } = outcome.ruling
  blocks = counted(outcome.most_blocks, "block")

  var lines = List<Text>()
  lines.push("")
  lines.push("Bounce   {chart(outcome.readings.map(reading => reading.height))}")
  lines.push("Sway     {chart(outcome.readings.map(reading => reading.sway))}")
  lines.push("")
  lines.push("Height   {percent(pose.height)} of the mould's")
  lines.push("Lean     {percent(pose.lean)} of the mould's height")
  if seen_in is some(step) { lines.push("Seen     toppled {moment(setup, step)}") }

  lines.push("Torn     {torn.with_commas()} of {counted(outcome.particles, "particle")}")
  if setup.recipe.shape is :dessert(_) {
    for at, layer in outcome.layers { lines.push("         layer {at + 1}: {torn_of(layer)}") }
  }

  if outcome.first_tear is some(tear) {
    lines.push("First    tear {moment(setup, tear.step)}, {place_of(setup, tear)}")
  }

  lines.push("Grid     at most {blocks}, with exactly the particles' mass in every step")
  lines.push("Bits     {outcome.fingerprint.hex(16)}")
  lines.push("")
  lines.push(verdict.headline)
  lines.join("\n")
}

fn torn_of(layer: Damage) -> Text {
  "{layer.torn.with_commas()} of {layer.particles.with_commas()}"
}

fn place_of(setup: Setup, tear: Tear) -> Text {
  spot = Spot.of(setup, tear.rank)
  layer = if setup.recipe.shape is :dessert(_) { ", in layer {spot.layer + 1}" } else { "" }
  "{spot.up} mm up and {spot.out} mm out{layer}"
}

fn moment(setup: Setup, step: Int) -> Text {
  "in step {step.with_commas()}, at {seconds(setup.units.step * step)}"
}

// Draws readings as a line of bars, followed by the lowest and the highest. A range of less than 1%
// isn't stretched to fill the bars, so that a still jelly looks still.
fn chart(readings: [Int]) -> Text {
  (some(low), some(high)) = (readings.min(), readings.max()) else panic("a run has readings")
  bars = "▁▂▃▄▅▆▇█".char_list()
  var line = ""
  for reading in readings {
    line.push_char(bars[(reading - low) * bars.size / (max(high - low, 10) + 1)])
  }

  "{line} {percent(low)} to {percent(high)}"
}

test chart {
  [900, 950, 1000] => "▁▄█ 90% to 100%"
  [0, -1, 0, 1]    => "▁▁▁▂ 0% to 0%"
  [-30]            => "▁ -3% to -3%"
}

pub fn stopped(setup: Setup, stop: Stopped) -> Text {
  Stopped { step, fault } = stop
  kind = if fault.is_runaway { "runaway" } else { "overflow" }
  advice = if setup.units.step > setup.safe_step {
    "The longest safe step is {setup.safe_step.micros()}us."
  } else {
    "Try a firmer jelly, a gentler landing or a shorter --step."
  }

  "{kind} in step {step.with_commas()}: {fault.explanation}. {advice}"
}

fn counted(n: Int, noun: Str) -> Text { "{n.with_commas()} {noun}{if n == 1 { "" } else { "s" }}" }

fn seconds(time: Duration) -> Text { "{time.seconds()}.{(time.ms() % 1000).zero_pad(3)} s" }

fn percent(thousandths: Int) -> Text { "{(thousandths + 5).floor_div(10)}%" }
