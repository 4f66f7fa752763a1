// The season as a list of jobs, to take out to the fields.
import fields
import ./barn { Cut }
import ./season { Season }
import ./totals
import ./words

// `rested` is in days, and `spare` is a percentage of what the herd needs.
pub data Job { day: Int, what: Text, rested: Int? = none, spare: Int? = none }
pub Job is fields.Fields

pub fn jobs(season: Season) -> List<Job> {
  moves = season.visits.map(visit => Job {
    day: visit.stay.from,
    what: "Herd to {words.place_name(visit.stay, season.plan.usage(visit.stay.paddock).strips)}",
    rested: visit.days_rested(),
    spare: totals.percent_spare(visit),
  })

  (season.barn.cuts.flat_map(hay_jobs) + moves).sorted_by(job => job.day)
}

fn hay_jobs(cut: Cut) -> List<Job> {
  (name, bales) = (cut.paddock.label, words.bales_text(cut.bales))
  [
    Job { day: cut.crop.shut, what: "Shut {name} up for hay" },
    Job { day: cut.crop.cut, what: "Cut {name}, for {bales}" },
    Job { day: cut.stacked_on(), what: "Stack {bales} from {name}" },
  ]
}
