// The page's state. Only the setup is stored, and the race follows from it.
import ./rules/cellar { Cellar }
import ./rules/phrase { Phrase }
import ./rules/placement
import ./rules/setup { Setup }

pub var setup = Setup.opening()

live typed = @setup.phrase
live rivals = @setup.potatoes.size

pub live cellar = Cellar(Phrase(@typed), @rivals)
pub live entrants = placement.settle(@cellar, @setup.potatoes)
