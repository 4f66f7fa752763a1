// What the page calls each setting and choice.
import ./choices { Choice, Setting }
import ./farm { Area }

pub fn setting_name(setting: Setting) -> Text {
  match setting {
    :cows => "Cows with calves"
    :heifers => "Heifers"
    :rest => "Days of rest"
    :place(paddock) => "{paddock.label}'s place in the round"
    :strips(paddock) => "Strips in {paddock.label}"
    :days(paddock) => "Days in {paddock.label}"
    :hay(paddock) => "Hay from {paddock.label}"
  }
}

// What's written on the choice's button.
pub fn choice_face(choice: Choice) -> Text {
  match choice {
    :cows(cows) => "{cows}"
    :heifers(heifers) => "{heifers}"
    :rest(days) => "{days}"
    :place(_, place) => "{place + 1}"
    :strips(_, strips) => "{strips}"
    :days(_, days) => "{days}"
    :hay(_, hay) => hay.label
  }
}

pub fn choice_name(choice: Choice) -> Text {
  match choice {
    :cows(cows) => "{cows} cows"
    :heifers(heifers) => "{heifers} heifers"
    :rest(days) => "{days} days of rest"
    :place(paddock, place) => "{paddock.label} {ordinal(place + 1)} in the round"
    :strips(paddock, strips) => "{strips.with_noun("strip", "strips")} in {paddock.label}"
    :days(paddock, days) => "{days} days in {paddock.label}"
    :hay(paddock, hay) => "{hay.phrase} from {paddock.label}"
  }
}

pub fn hectares(area: Area) -> Text { "{area / 10}.{area % 10} ha" }

fn ordinal(number: Int) -> Text {
  match number {
    1 => "1st"
    2 => "2nd"
    3 => "3rd"
    else => "{number}th"
  }
}
