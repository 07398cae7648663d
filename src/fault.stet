// The reasons why a run can't go on.

pub table Fault | explanation: Str {
  crushed       | "overflow: some jelly was squeezed to a third of its volume, and strains end there"
}
