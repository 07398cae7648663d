// The reasons why a run can't go on.

pub table Fault | explanation: Str {
  crushed       | "overflow: some jelly was squeezed to a third of its volume, which is all a strain holds"
  crowded       | "overflow: so much jelly piled up at one grid node that its momentum may not fit"
}
