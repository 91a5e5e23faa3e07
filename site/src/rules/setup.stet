// Everything that someone chooses before a race.
import json { Json }
import ./direction
import ./variety { Variety }

pub const max_name_length = 12
pub const max_seed = 9999
pub const fewest_potatoes = 2
pub const most_potatoes = 5

pub type Seed = Int where 1 <= it <= max_seed

pub fn read_seed(text: Str) -> Seed? { Seed.of(try text.trim().to_int()) }

// A place in thousandths of the cellar's width and height, so that a potato keeps its corner when
// a new phrase changes the size of the cellar.
pub data Spot { x: Thousandths, y: Thousandths }
pub type Thousandths = Int where 0 <= it <= 999

pub data Potato { name: Text, variety: Variety, spot: Spot }

// The name as it's shown, which is safe in any sentence. A potato with none goes by its variety.
pub fn Potato.label(self) -> Text {
  if @name.is_blank() { @variety.title } else { direction.isolated(@name.trim()) }
}

pub type Lineup = List<Potato> where fewest_potatoes <= it.size <= most_potatoes

pub data Setup { phrase: Text, seed: Seed, potatoes: Lineup }
Setup is Json

pub fn Setup.names(self) -> List<Text> { @potatoes.map(potato => potato.label()) }

pub fn Setup.position_of(self, variety: Variety) -> Int? {
  @potatoes.find_where(it => it.variety == variety)
}

pub fn Setup.without_names(self) -> Setup {
  Setup { ..self, potatoes: @potatoes.map(it => Potato { ..it, name: "" }) }
}

// The seed is chosen so that in someone's first race, Mabel leads and then stalls one tile short.
pub fn Setup.opening() -> Setup {
  Setup {
    phrase: "Best spuds forever",
    seed: 311,
    potatoes: [
      Potato { name: "Otis", variety: :russet, spot: Spot { x: 160, y: 220 } },
      Potato { name: "Mabel", variety: :rose, spot: Spot { x: 480, y: 850 } },
      Potato { name: "Priya", variety: :vitelotte, spot: Spot { x: 840, y: 220 } },
    ],
  }
}
