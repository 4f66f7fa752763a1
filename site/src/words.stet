// What the page calls each setting, choice and stay.
import ./choices { Choice, Setting }
import ./dates { Day, date_text, season_days }
import ./farm { Area, Paddock }
import ./grass { Visit }
import ./plan { Plan }
import ./round { Stay }
import ./season { Fault }

// This follows any list of changes that lowers the herd.
pub const may_carry_more =
  "Other turns, strips or hay may carry more cattle. You can try them in the grid afterward."

pub fn setting_name(setting: Setting) -> Text {
  match setting {
    :cows => "Cows with calves"
    :heifers => "Heifers"
    :rest => "Days of rest"
    :share => "Hay in the diet"
    :weeks => "Winter hay"
    :place(paddock) => "{paddock.label}'s place in the round"
    :strips(paddock) => "Strips in {paddock.label}"
    :days(paddock) => "Days in {paddock.label}"
    :hay(paddock) => "Hay from {paddock.label}"
  }
}

// What's written on the choice's button.
pub fn choice_face(choice: Choice) -> Text {
  match choice {
    :cows(cows) => "{cows}"
    :heifers(heifers) => "{heifers}"
    :rest(days) => "{days}"
    :share(share) => "{share}%"
    :weeks(weeks) => "{weeks}"
    :place(_, place) => "{place + 1}"
    :strips(_, strips) => "{strips}"
    :days(_, days) => "{days}"
    :hay(_, hay) => hay.label
  }
}

pub fn choice_name(choice: Choice) -> Text {
  match choice {
    :cows(cows) => cows.with_noun("cow", "cows")
    :heifers(heifers) => heifers.with_noun("heifer", "heifers")
    :rest(days) => "{days} days of rest"
    :share(share) => "{share}% hay"
    :weeks(weeks) => "{weeks} weeks of winter hay"
    :place(paddock, place) => "{paddock.label} {ordinal(place + 1)} in the round"
    :strips(paddock, strips) => "{strips.with_noun("strip", "strips")} in {paddock.label}"
    :days(paddock, days) => "{days} days in {paddock.label}"
    :hay(paddock, hay) => "{hay.phrase} from {paddock.label}"
  }
}

// Says what to do to one setting, to get from one plan to the other.
pub fn change_text(from: Plan, to: Plan, setting: Setting) -> Text {
  instead = "instead of {choice_face(from.chosen(setting))}"
  match to.chosen(setting) {
    :cows(_) | :heifers(_) => "Carry {choice_name(to.chosen(setting))} {instead}"
    :rest(days) => "Rest the grass for {days} days {instead}"
    :share(share) => "Allow {share}% hay {instead}"
    :weeks(weeks) => "Keep {weeks} weeks of winter hay {instead}"
    :place(paddock, 0) => "Move {paddock.label} to the start of the round"
    :place(paddock, place) => "Move {paddock.label} to follow {to.order[place - 1].label}"
    :strips(paddock, strips) =>
      "Graze {paddock.label} in {strips.with_noun("strip", "strips")} {instead}"
    :days(paddock, days) => "Graze {paddock.label} for {days} days {instead}"
    :hay(paddock, :no_cut) => "Give up the hay from {paddock.label}"
    :hay(paddock, hay) if from.usage(paddock).hay == :no_cut =>
      "Shut {paddock.label} up for {hay.phrase}"
    :hay(paddock, hay) =>
      "Take {hay.phrase} from {paddock.label} instead of {from.usage(paddock).hay.phrase}"
  }
}

// Says what to do to free the `wanted` option.
pub fn fix_text(plan: Plan, wanted: Choice, fix: Choice) -> Text {
  both = plan.after(fix).after(wanted)

  // A paddock that she's moving too is no landmark, so go by the neighbor on the other side.
  if fix is :place(paddock, _) and wanted is :place(_, place) and both.place(paddock) == place + 1 {
    next = both.order.get(place + 2) else return "Move {paddock.label} to the end of the round"
    return "Move {paddock.label} to just before {next.label}"
  }

  change_text(plan, both, fix.setting())
}

// Tells a screen reader the order that her plan has, or that the move she `wanted` is blocked.
pub fn order_news(plan: Plan, wanted: Choice?) -> Text {
  if wanted is some(:place(paddock, place)) {
    return "Moving {paddock.label} to {ordinal(place + 1)} is blocked. "
      + "It stays {ordinal(plan.place(paddock) + 1)} of {plan.order.size}."
  }

  "The round is {listed(plan.order.map(paddock => "{paddock.label}"))}."
}

pub fn hectares(area: Area) -> Text { "{area / 10}.{area % 10} ha" }

pub fn water_lasts(dry_from: Day) -> Text {
  if dry_from == season_days { return "All season" }
  if dry_from == 0 { "Never" } else { "Until {date_text(dry_from - 1)}" }
}

pub fn kilograms(weight: Int) -> Text { "{weight.with_commas()} kg" }

pub fn days_text(days: Int) -> Text { days.with_noun("day", "days") }

pub fn bales_text(bales: Int) -> Text { bales.with_noun("bale", "bales") }

// Joins items as in "a, b and c".
pub fn listed(items: [Text]) -> Text {
  if items.size < 2 { return items.join("") }
  "{items[..items.size - 1].join(", ")} and {items[items.size - 1]}"
}

pub fn place_name(stay: Stay, strips: Int) -> Text {
  if strips == 1 { return stay.paddock.label }
  "{stay.paddock.label}, strip {stay.strip + 1} of {strips}"
}

pub fn stay_dates(stay: Stay) -> Text {
  if stay.days() == 1 { return date_text(stay.from) }
  "{date_text(stay.from)} to {date_text(stay.to - 1)}"
}

pub fn visit_summary(visit: Visit, strips: Int, bales: Int) -> Text {
  rest = visit.days_rested().map(days => "Rested {days_text(days)}") else "First bite of the year"
  "{place_name(visit.stay, strips)}, {stay_dates(visit.stay)}. {rest}. "
    + "Offers {kilograms(visit.offered)}, and the herd needs {kilograms(visit.needed)}."
    + if bales > 0 { " It's fed {bales_text(bales)} of hay." } else { "" }
}

pub fn arrivals(paddock: Paddock, visits: [Visit]) -> Text {
  days = visits.filter(it => it.stay.strip == 0).map(it => date_text(it.stay.from))
  if days.is_empty() { return "{paddock.label} isn't grazed" }
  "{paddock.label} is grazed from {listed(days)}"
}

pub fn fault_headline(fault: Fault) -> Text {
  match fault {
    :too_many_strips(paddock) => "{paddock.label} has more strips than days"
    :unrested(visit) => "{visit.stay.paddock.label} is unrested on {date_text(visit.stay.from)}"
    :hungry(visit) => "{visit.stay.paddock.label} is short of grass on {date_text(visit.stay.from)}"
    :out_of_hay(visit, _) => "The barn is short of hay on {date_text(visit.stay.from)}"
    :stranded(day) => "The herd has nowhere to go on {date_text(day)}"
    :short_for_winter => "The barn is short of hay for winter"
  }
}

fn ordinal(number: Int) -> Text {
  match number {
    1 => "1st"
    2 => "2nd"
    3 => "3rd"
    else => "{number}th"
  }
}
