// The page's state. Other files can read it, and can change it only by calling the functions here.
import ./choices { Choice }
import ./season { forecast }
import ./setup { Setup }

pub var accepted = Setup.example()

pub live blocked = @accepted.blocked()

// The season that the calendar draws.
pub live shown = forecast(@accepted.farm, @accepted.plan)

pub fn select(choice: Choice) { _ = @accepted.choose(choice) }
