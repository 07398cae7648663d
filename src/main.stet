// jelly [MOULD | --dessert FILE] [OPTIONS]
//
// Reads the command line, runs the simulation and prints what happens.
import cli
import cores
import io
import system
import ./dessert { BadFile, most_file_bytes }
import ./detail { TooFine }
import ./mould { Mould }
import ./ranges { Drop, Firmness, Length, Nudge, ParticleCount, StepTime }
import ./recipe { Recipe, Refusal, Shape }
import ./report
import ./setup { Setup }
import ./trial

// Turns a jelly out onto a plate, and says whether it stands.
//
// A --dessert file has 1 to 32 layers, one a line, from the plate upward:
//
//     round 40 160 140 hole 50 firmness 12000
//     square 40 90 90
//     round 40 80 0   # a point
//
// Each is round or square, and has its height and its widths at the bottom and the top, in whole
// mm. It may also have a round hole through it, narrower than both widths, and its own firmness in
// place of --firmness. Where two layers meet, each has to be wider than the other's hole. Sizes and
// the total height are from 1 to 10000, but the last top may be 0. A # starts a comment.
data Options {
  mould: Mould?,       // dome (the default), ring, cube, tiers, tower or mushroom
  dessert: cli.File?,  // the layers of your own dessert, in place of a mould
  // in pascals: 1000 is barely set, 5000 is a table jelly and 30000 is gummy
  firmness: Firmness = 5000,
  width: Length?,  // in mm, if not the mould's usual width
  height: Length?,  // in mm, if not the mould's usual height
  drop: Drop = 5,  // how many mm it falls to the plate
  nudge: Nudge = 100,  // how many mm a second it's moving sideways as it falls
  particles: ParticleCount = 20_000,  // about how many to fill the mould with
  steps: Count?,  // how many steps to run, if not enough for it to settle
  step: StepTime?,  // how long each is, such as 200us, if not the longest that's safe
  views: ViewCount = 3,  // how many side views to print
  threads: Count?,  // how many to share the work among, if not one for each core
}
  where dessert is none or (mould is none and width is none and height is none),
    "--dessert can't be used with a mould's name, --width or --height"

Options is cli.Cli {
  mould as "MOULD",
  dessert as "--dessert FILE",
  firmness as "-f --firmness",
  threads as "-j --threads"
}

type Count = Int where it >= 1
type ViewCount = Int where it >= 0

fn Options.shape(self) -> Shape {
  file = @dessert else return :mould(@mould else :dome)
  contents = io.read(file.path(), most_file_bytes) catch io.Error { reason: :too_large, .. } {
    fail BadFile.too_large
  }

  :dessert(dessert.parse(file.text(), contents))
}

fn Options.recipe(self) -> Recipe {
  shape = @shape()
  (width, height) = match shape {
    :mould(mould) => (@width else mould.width, @height else mould.height)
    :dessert(own) => (own.width(), own.height())
  }

  Recipe {
    shape,
    width,
    height,
    firmness: @firmness,
    drop: @drop,
    nudge: @nudge,
    particles: @particles,
    step: @step,
  }
}

// The runtime never starts more than this, and further shares of the work would only cost memory.
const most_threads = 256

const bad_setup: u8 = 2
const run_stopped: u8 = 3

fn stop(exit_code: u8, message: Str) -> u8 {
  io.report(exit_code, "jelly: {system.unquoted_line(message)}")
}

fn main() -> u8 {
  options = cli.read<Options>("jelly") catch e { return cli.report(e) }
  setup = Setup.new(options.recipe()) catch e {
    return match e {
      io.Error(error) => stop(bad_setup, "can't read {error.unquoted()}")
      BadFile(file) => stop(bad_setup, file.explanation())
      Refusal(refusal) => stop(bad_setup, refusal.explanation)
      TooFine(layer) => stop(bad_setup, layer.explanation())
    }
  }

  steps = options.steps else setup.steps_to_settle()
  threads = min(options.threads else cores.count(), most_threads)
  cores.at_most(threads)

  outcome = trial.run(setup, steps, threads, (step, jelly) => {
    if step == 0 {
      Console.print(report.heading(setup, jelly.sum(share => share.size()), steps))
    }

    if trial.is_sampled(step, steps, options.views) {
      Console.print(report.side_view(setup, step, jelly))
    }
  }) catch stopped {
    return stop(run_stopped, report.stopped(setup, stopped))
  }

  Console.print(report.conclusion(setup, outcome))
  0
}
