// The changes that someone can make to the lineup.
import ./cellar { Cellar }
import ./placement { Entrant }
import ./setup { Potato, Setup, Spot, fewest_potatoes }
import ./variety { Variety }

const stock_names: List<Text> = ["Otis", "Mabel", "Priya", "Chip", "Wen"]

const handy_spots = [
  Spot { x: 160, y: 850 },
  Spot { x: 840, y: 850 },
  Spot { x: 500, y: 850 },
  Spot { x: 160, y: 220 },
  Spot { x: 840, y: 220 },
]

// Adds a potato of the first variety that isn't racing yet, if there is one.
pub fn add(edit setup: Setup, spot: Spot) {
  variety = Variety.all.first_where(it => setup.position_of(it) is none) else return
  names = [stock_names[Int(variety)]] + stock_names
  name = names.first_where(name => setup.potatoes.all(it => it.name != name))
    else panic("there are as many stock names as varieties")
  setup.potatoes.push(Potato { name, variety, spot })
}

pub fn roomiest_spot(setup: Setup) -> Spot {
  handy_spots.max_by(spot => {
    setup.potatoes.map(it => (it.spot.x - spot.x).abs() + (it.spot.y - spot.y).abs()).min() else 0
  }) else never
}

pub fn remove(edit setup: Setup, position: Int) {
  if setup.potatoes.size > fewest_potatoes { _ = setup.potatoes.remove(position) }
}

// If another potato has that variety, the two swap.
pub fn change_variety(edit setup: Setup, position: Int, variety: Variety) {
  if setup.position_of(variety) is some(other) {
    setup.potatoes[other].variety = setup.potatoes[position].variety
  }

  setup.potatoes[position].variety = variety
}

// Moves one potato to a free place. The rest are pinned where they've settled, so that none of
// them rolls into the gap that it leaves.
pub fn move(edit setup: Setup, cellar: Cellar, entrants: [Entrant], moved: Entrant) {
  for i, entrant in entrants {
    center = if entrant.variety == moved.variety { moved.center } else { entrant.center }
    setup.potatoes[i].spot = placement.spot_at(cellar, center)
  }
}
