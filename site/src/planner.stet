// The page's state. Other files can read it, and can change it only by calling the functions here.
import ./choices { Choice }
import ./setup { Setup }

pub var accepted = Setup.example()

pub live blocked = @accepted.blocked()

pub fn select(choice: Choice) { _ = @accepted.choose(choice) }
