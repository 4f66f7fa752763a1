// The season as a list of jobs, to take out to the fields.
import fields
import ./farm { Paddock }
import ./season { Season }
import ./totals
import ./words

// `rested` is in days, and `spare` is a percentage of what the herd needs.
pub data Job { day: Int, what: Text, rested: Int? = none, spare: Int? = none }
pub Job is fields.Fields

pub fn jobs(season: Season) -> List<Job> {
  moves = season.visits.map(visit => Job {
    day: visit.stay.from,
    what: "Herd to {words.place_name(visit.stay, season.plan.usage(visit.stay.paddock).strips)}",
    rested: visit.days_rested(),
    spare: totals.percent_spare(visit),
  })

  (Paddock.all.flat_map(paddock => hay_jobs(season, paddock)) + moves).sorted_by(job => job.day)
}

fn hay_jobs(season: Season, paddock: Paddock) -> List<Job> {
  var found = List<Job>()
  for crop in season.plan.usage(paddock).hay.crops() {
    bales = totals.bales_from(season, paddock, crop).with_noun("bale", "bales")
    found.push(Job { day: crop.shut, what: "Shut {paddock.label} up for hay" })
    found.push(Job { day: crop.cut, what: "Cut {paddock.label}, for {bales}" })
  }

  found
}
