// The words that the tool prints. None of them depends on the number of threads or on the clock.
import ./particle { Particle }
import ./setup { Setup }
import ./trial { Outcome, Stopped }
import ./view { Lens }

pub fn heading(setup: Setup, particles: Int, steps: Int) -> Text {
  recipe = setup.recipe
  """
    A {recipe.mould} of jelly, {recipe.width} mm wide and {recipe.height} mm tall, with a firmness of {recipe.firmness.with_commas()} Pa
    {particles.with_commas()} particles, {counted(steps, "step")} of {setup.step.micros().with_commas()} us
    """
}

pub fn side_view(setup: Setup, step: Int, particles: [Particle]) -> Text {
  seen = Lens.fitting(setup).draw(particles)
  hidden = if seen.hidden > 0 {
    ", with {counted(seen.hidden, "particle")} out of view"
  } else {
    ""
  }

  "\nAt {seconds(setup.step * step)}{hidden}\n{seen.text}"
}

pub fn conclusion(outcome: Outcome) -> Text {
  last = outcome.last
  """

    Height   {percent(last.height)} of the mould's
    Lean     {percent(last.lean)} of the mould's height
    Torn     {last.torn.with_commas()} of {counted(outcome.particles, "particle")}
    Grid     at most {counted(outcome.most_blocks, "block")}, with exactly the particles' mass in every step
    Bits     {outcome.fingerprint.hex(16)}

    {outcome.verdict.headline}
    """
}

pub fn stopped(setup: Setup, stop: Stopped) -> Text {
  Stopped { step, fault } = stop
  kind = if fault.is_runaway { "runaway" } else { "overflow" }
  advice = if setup.step > setup.safe_step {
    "The longest safe step is {setup.safe_step.micros()}us."
  } else {
    "Try a firmer jelly, a gentler landing or a shorter --step."
  }

  "{kind} in step {step.with_commas()}: {fault.explanation}. {advice}"
}

fn counted(n: Int, noun: Str) -> Text { "{n.with_commas()} {noun}{if n == 1 { "" } else { "s" }}" }

fn seconds(time: Duration) -> Text { "{time.seconds()}.{(time.ms() % 1000).zero_pad(3)} s" }

fn percent(thousandths: Int) -> Text { "{(thousandths + 5).floor_div(10)}%" }
