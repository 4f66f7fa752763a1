// The season as a list of jobs, to take out to the fields.
import fields
import ./barn { Cut }
import ./season { Season }
import ./totals
import ./words

// `rested` is in days, and `spare` is a percentage of what the herd needs.
pub data Job { day: Int, what: Text, rested: Int? = none, spare: Int? = none }
pub Job is fields.Fields

// The sort is stable, so on each day hay is stacked before the move, and fed after it.
pub fn jobs(season: Season) -> List<Job> {
  var found = season.barn.cuts.flat_map(hay_jobs)
  for at, visit in season.visits {
    (day, bales) = (visit.stay.from, season.barn.rations[at])
    place = words.place_name(visit.stay, season.plan.usage(visit.stay.paddock).strips)
    found.push(Job {
      day,
      what: "Herd to {place}",
      rested: visit.days_rested(),
      spare: totals.percent_spare(visit),
    })

    if bales > 0 {
      found.push(Job { day, what: "Feed {words.bales_text(bales)} in {place}" })
    }
  }

  found.sorted_by(job => job.day)
}

fn hay_jobs(cut: Cut) -> List<Job> {
  (name, bales) = (cut.paddock.label, words.bales_text(cut.bales))
  [
    Job { day: cut.crop.shut, what: "Shut {name} up for hay" },
    Job { day: cut.crop.cut, what: "Cut {name}, for {bales}" },
    Job { day: cut.stacked_on(), what: "Stack {bales} from {name}" },
  ]
}
