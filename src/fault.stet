// The reasons why a run can't go on.

pub table Fault | is_runaway: Bool | explanation: Str {
  too_fast      | true             | "some jelly would cross more than a grid cell in one step"
  too_sudden    | true             | "some jelly would stretch or turn by more than its own size in one step"
  unstable      | true             | "some jelly would swell or shrink by over a quarter in one step"
  overstressed  | false            | "a stress grew too large for its fixed-point number"
  crushed       | false            | "some jelly was squeezed to a third of its volume, where strains end"
  crowded       | false            | "so much jelly piled up at one grid node that its momentum may not fit"
  off_the_grid  | false            | "some jelly went over a million cells from the middle of the plate"
}
