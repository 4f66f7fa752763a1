// The grass budget: what the herd finds on each strip, what it needs, and what it leaves. Each
// strip is fenced behind the herd, and so starts to rest and regrow as soon as the herd moves on.
import ./choices { Strips }
import ./dates { Day }
import ./farm { Farm, Grass, Paddock }
import ./ledger
import ./plan { Plan }
import ./round { Stay, Strip, days_on_first }

pub type Clearing = winter | herd | mower

// A strip's grass, as it was when it last began to grow back.
pub data Sward { since: Day, grass: Grass, cleared_by: Clearing }

// A stay, with its grass. `found` and `left` are for a hectare. `offered` is all that the herd can
// get from the strip, and `needed` is its appetite for the whole stay.
pub data Visit { stay: Stay, sward: Sward, found: Grass, offered: Size, needed: Size, left: Grass }

// The percentage of the standing grass that gets eaten. The rest is trampled and fouled.
pub table percent_eaten(strips: Strips) -> Int {
  1    => 60
  2    => 70
  3    => 76
  else => 80
}

pub fn daily_appetite(farm: Farm, plan: Plan) -> Int {
  plan.cows * farm.cow_appetite + plan.heifers * farm.heifer_appetite
}

// The kilograms on a whole strip, when it has `grass` on each hectare.
pub fn on_strip(farm: Farm, plan: Plan, paddock: Paddock, strip: Strip, grass: Grass) -> Int {
  proved require strip < plan.usage(paddock).strips
  claim result == ledger.weight(farm, plan, paddock, strip, grass)
  claim 0 <= result <= 300_000  // No paddock has 100 hectares.

  usage = plan.usage(paddock)
  days = days_on_first(usage, strip + 1) - days_on_first(usage, strip)
  grass * farm.land(paddock).area * days / (10 * usage.days)
}

// It's none for the first bite of the year.
pub fn Visit.days_rested(self) -> Int? {
  if @sward.cleared_by == :winter { none } else { @stay.from - @sward.since }
}

pub fn Visit.is_rested(self, plan: Plan) -> Bool {
  if @days_rested() is some(days) { days >= plan.rest } else { true }
}

pub fn Visit.has_enough_grass(self) -> Bool { @offered >= @needed }

pub fn Visit.shortfall(self) -> Int {
  if @has_enough_grass() { 0 } else { @needed - @offered }
}

pub fn Visit.is_within_share(self, plan: Plan) -> Bool {
  100 * @shortfall() <= plan.share * @needed
}

// What a strip is growing back from on `day`, after the herd's `earlier` visits.
pub fn sward_on(
  farm: Farm,
  plan: Plan,
  earlier: [Visit],
  paddock: Paddock,
  strip: Strip,
  day: Day,
) -> Sward {
  claim if every visit in earlier { visit.stay.to <= day } {
    ledger.was_last_left(farm, plan, earlier, paddock, strip, day, result)
  }

  var sward = Sward { since: 0, grass: farm.opening_grass, cleared_by: :winter }
  if earlier.last_where(visit => visit.stay.is_on(paddock, strip)) is some(last) {
    sward = Sward { since: last.stay.to, grass: last.left, cleared_by: :herd }
  }

  if plan.usage(paddock).hay.crops().last_where(crop => sward.since <= crop.cut <= day)
      is some(crop) {
    sward = Sward { since: crop.cut, grass: 0, cleared_by: :mower }
  }

  sward
}

// Whether the stay at `index` leaves the rest period after every earlier stay on its strip.
pub spec fn keeps_rest(plan: Plan, stays: [Stay], index: Int) -> Bool {
  every earlier in 0..index {
    if stays[earlier].is_on(stays[index].paddock, stays[index].strip) {
      stays[index].from - stays[earlier].to >= plan.rest
    }
  }
}

pub fn budget(farm: Farm, plan: Plan, stays: [Stay]) -> List<Visit> {
  proved require round.are_in_order(stays) and every stay in stays {
    round.is_open(farm, plan, stay) and stay.strip < plan.usage(stay.paddock).strips
  }

  claim result.size == stays.size
  claim every at in 0..stays.size { result[at].stay == stays[at] }
  claim every at in 0..stays.size { result[at].is_rested(plan) == keeps_rest(plan, stays, at) }
  claim ledger.balances(farm, plan, result)

  var visits = List<Visit>()
  for stay in stays {
    // Only the last stay on the strip is looked at, which is enough for the rest period.
    proof the_last_stay_decides(plan, stays, visits)
    visits.push(visit_for(farm, plan, visits, stay))
  }

  visits
}

// A strip that has rested since the herd's last stay there has rested since all the earlier ones.
proof fn the_last_stay_decides(plan: Plan, stays: [Stay], earlier: [Visit]) {
  require round.are_in_order(stays) and earlier.size < stays.size
  require every at in 0..earlier.size { earlier[at].stay == stays[at] }

  spec stay = stays[earlier.size]
  claim keeps_rest(plan, stays, earlier.size)
    == if earlier.last_where(visit => visit.stay.is_on(stay.paddock, stay.strip)) is some(last) {
      stay.from - last.stay.to >= plan.rest
    }
}

fn visit_for(farm: Farm, plan: Plan, earlier: [Visit], stay: Stay) -> Visit {
  proved require stay.strip < plan.usage(stay.paddock).strips
  claim result.stay == stay
  claim if round.is_open(farm, plan, stay) {
    result.is_rested(plan)
      == if earlier.last_where(visit => visit.stay.is_on(stay.paddock, stay.strip)) is some(last) {
        stay.from - last.stay.to >= plan.rest
      }
  }

  claim ledger.grazes_what_it_needs(farm, plan, result)
  claim if every visit in earlier { visit.stay.to <= stay.from } {
    ledger.finds_what_grew_back(farm, plan, earlier, result)
  }

  sward = sward_on(farm, plan, earlier, stay.paddock, stay.strip, stay.from)
  found = farm.regrown(stay.paddock, sward.grass, sward.since, stay.from)
  standing = on_strip(farm, plan, stay.paddock, stay.strip, found)
  offered = standing * percent_eaten(plan.usage(stay.paddock).strips) / 100
  needed = daily_appetite(farm, plan) * stay.days()
  left = if offered > needed { found * (offered - needed) / offered } else { 0 }
  Visit { stay, sward, found, offered, needed, left }
}
