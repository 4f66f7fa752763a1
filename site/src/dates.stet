// The season runs from 1 May to 30 September, and its days are numbered from 0. A stretch of days
// is written `from..to` everywhere, and doesn't include `to`.

pub const season_days = 153

pub type Day = Int where 0 <= it <= season_days

pub table Month | label: Str  | short: Str | from: Day | to: Day {
  may           | "May"       | "May"      | 0         | 31
  june          | "June"      | "Jun"      | 31        | 61
  july          | "July"      | "Jul"      | 61        | 92
  august        | "August"    | "Aug"      | 92        | 123
  september     | "September" | "Sep"      | 123       | 153
}

pub fn Month.days_within(self, from: Day, to: Day) -> Day {
  max(0, min(to, @to) - max(from, @from))
}

// A date such as "10 Jun".
pub fn date_text(day: Int) -> Text {
  require 0 <= day < season_days

  month = Month.all.first_where(month => day < month.to) else panic("the months fill the season")
  "{day - month.from + 1} {month.short}"
}

expect [0, 30, 31, 152].map(day => date_text(day)) == ["1 May", "31 May", "1 Jun", "30 Sep"]
expect Month.all.map(month => month.days_within(29, 63)) == [2, 30, 2, 0, 0]
