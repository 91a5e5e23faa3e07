// The second leg of the race, in which the sprouts fight over the grooves until none is left.
import ./grid { Cell }
import ./plant { Plant, Step }
import ./sprout { Open, Sprout }

// One sprout took the groove that another was about to enter. Both are positions in the lineup.
pub data Cut { time: Int, cell: Cell, letter: Int, taker: Int, loser: Int }

pub spec fn is_written(plants: [Plant], cell: Cell) -> Bool {
  any plant in plants {
    any step in plant.lettering { step.to == cell }
  }
}

// Each turn of the loop tiles one groove, and some potato can always afford to.
pub fn write(edit plants: [Plant], edit sprouts: [Sprout], grooves: Open) -> List<Cut> {
  proved require sprouts.size == plants.size and plants.sum(it => it.flesh) >= grooves.size
  proved require every plant in plants { plant.lettering.is_empty() }
  claim terminates
  claim every cell, _ in grooves { is_written(plants, cell) }

  claim every plant in plants {
    every step in plant.lettering { grooves.has(step.to) }
  }

  claim plants.sum(it => it.lettering.size) == grooves.size
  claim plants.sum(it => it.flesh) == (old plants).sum(it => it.flesh) - grooves.size
  claim every i in 0..plants.size { plants[i].has_only_written_since(old plants[i]) }

  var open = copy grooves, cuts = List<Cut>(), now = 0
  while open.size > 0 {
    invariant every cell, _ in open { grooves.has(cell) }
    invariant every cell, _ in grooves { open.has(cell) or is_written(plants, cell) }
    invariant plants.sum(it => it.lettering.size) + open.size == grooves.size
    invariant plants.sum(it => it.flesh) - open.size
      == (old plants).sum(it => it.flesh) - grooves.size

    (taker, step) = earliest_step(plants, edit sprouts, open, now)
    letter = open.swap_remove(step.to) else never
    plants[taker].lay_lettering(step)
    sprouts[taker].branch(plants[taker], step, open, grooves)
    now = step.end
    for loser, rival in sprouts {
      if loser != taker and plants[loser].flesh > 0 and rival.is_heading_for(step.to) {
        cuts.push(Cut { time: now, cell: step.to, letter, taker, loser })
      }
    }
  }

  cuts
}

fn earliest_step(plants: [Plant], edit sprouts: [Sprout], open: Open, now: Int) -> (Int, Step) {
  proved require sprouts.size == plants.size and open.size > 0
  proved require any plant in plants { plant.flesh > 0 }
  claim 0 <= result.0 < plants.size and plants[result.0].flesh > 0 and open.has(result.1.to)

  var offers = List<(Int, Step)>()
  for i, plant in plants {
    if plant.flesh > 0 { offers.push((i, sprouts[i].propose(plant, open, now))) }
  }

  // Some potato has a tile left, so the race can't get stuck here.
  prove offers.size > 0
  offers.min_by(((_, step)) => step.end) else never
}
