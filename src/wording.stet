// How the output names things. It counts passes and portions from 1.
import ./mission { Mission, PassId }
import ./portions { Run }

pub fn pass_name(mission: Mission, pass: PassId) -> Text {
  "pass {pass + 1} ({mission.site_of(pass).name})"
}

// Lists portions by file, as in "a.log[1-4,7] b.log[2]".
pub fn portion_list(mission: Mission, runs: [Run]) -> Text {
  if runs.is_empty() { return "nothing" }
  runs
    .chunks_by(run => run.file)
    .map(group => {
      "{mission.files[group[0].file].name}[{group.map(span).join(",")}]"
    })
    .join(" ")
}

fn span(run: Run) -> Text {
  if run.count == 1 { "{run.first + 1}" } else { "{run.first + 1}-{run.first + run.count}" }
}

pub fn portions_phrase(count: Int) -> Text { count.with_noun("portion", "portions") }
