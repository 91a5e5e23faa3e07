// The changes that someone can make to the lineup.
import ./setup { Potato, Setup, Spot, fewest_potatoes }
import ./variety { Variety }

const stock_names: List<Text> = ["Otis", "Mabel", "Priya", "Chip", "Wen"]

const handy_spots = [
  Spot { x: 160, y: 850 },
  Spot { x: 840, y: 850 },
  Spot { x: 500, y: 850 },
  Spot { x: 160, y: 220 },
  Spot { x: 840, y: 220 },
]

// Adds a potato of the first variety that isn't racing yet, if there is one.
pub fn add(edit setup: Setup, spot: Spot) {
  variety = Variety.all.first_where(it => setup.position_of(it) is none) else return
  names = [stock_names[Int(variety)]] + stock_names
  name = names.first_where(name => setup.potatoes.all(it => it.name != name)) else ""
  setup.potatoes.push(Potato { name, variety, spot })
}

pub fn roomiest_spot(setup: Setup) -> Spot {
  handy_spots.max_by(spot => {
    setup.potatoes.map(it => (it.spot.x - spot.x).abs() + (it.spot.y - spot.y).abs()).min() else 0
  }) else never
}

pub fn remove(edit setup: Setup, position: Int) {
  if setup.potatoes.size > fewest_potatoes { _ = setup.potatoes.remove(position) }
}

// If another potato has that variety, the two swap.
pub fn change_variety(edit setup: Setup, position: Int, variety: Variety) {
  if setup.position_of(variety) is some(other) {
    setup.potatoes[other].variety = setup.potatoes[position].variety
  }

  setup.potatoes[position].variety = variety
}
