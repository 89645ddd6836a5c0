// What the recorder did with a new log.
import ./mission { FileId }
import ./portions { Portion, Run }

// Counts of the log's portions, which come in this order. Those that are turned away would have
// fitted but for the reserves. Those that are lost wouldn't have fitted anyway.
pub data Intake { kept: Size, turned_away: Size = 0, lost: Size = 0 }
  where kept + turned_away + lost <= Size.largest()

pub type Verdict = kept | turned_away | lost

pub spec fn Intake.turns_away(self, index: Int) -> Bool { @kept <= index < @kept + @turned_away }

pub spec fn Intake.loses(self, index: Int) -> Bool {
  @kept + @turned_away <= index < @kept + @turned_away + @lost
}

pub fn Intake.verdict(self, index: Int) -> Verdict {
  require 0 <= index < @kept + @turned_away + @lost
  claim (result == :turned_away) == @turns_away(index) and (result == :lost) == @loses(index)

  if index < @kept { :kept } else if index - @kept < @turned_away { :turned_away } else { :lost }
}

// The end of the log, whether it was turned away or lost.
pub fn Intake.not_kept(self, file: FileId) -> Run {
  claim every portion: Portion {
    result.holds(portion)
      == (portion.file == file and (@turns_away(portion.index) or @loses(portion.index)))
  }

  Run { file, first: @kept, count: @turned_away + @lost }
}
