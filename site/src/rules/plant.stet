// The account of one potato's tiles. Only this file can move a tile, and it can't make or lose one.
import ./grid { Cell }
import ./ration { bud_tiles, husk_tiles }

// A sprout's move from one cell to another. Times are in milliseconds from the start of the race.
pub data Step { from: Cell, to: Cell, start: Int, end: Int }

pub type Plant {
  pub readonly size: Int,
  // The tiles that it has left to race with.
  pub readonly flesh: Int,
  pub readonly bud: Int = bud_tiles,
  // Each step in these three lists ended by laying a tile.
  pub readonly root: List<Step> = [],
  pub readonly lettering: List<Step> = [],
  pub readonly climb: List<Step> = [],
  pub readonly leaves: Int = 0,
  // In these steps the sprout slipped along the grout, and laid nothing.
  pub readonly creeps: List<Step> = [],
}
  claim @size == husk_tiles + @bud + @flesh + @root.size + @lettering.size + @climb.size + @leaves
  claim @flesh >= 0 and @bud >= 0 and @leaves >= 0
  claim @bud + @leaves >= bud_tiles and @bud <= bud_tiles

pub fn Plant.new(flesh: Size) -> Plant { Plant { size: husk_tiles + bud_tiles + flesh, flesh } }

pub fn Plant.creep(edit self, step: Step) { @creeps.push(step) }

pub fn Plant.lay_root(edit self, step: Step) {
  proved require @flesh > 0

  @flesh -= 1
  @root.push(step)
}

pub fn Plant.lay_lettering(edit self, step: Step) {
  proved require @flesh > 0

  @flesh -= 1
  @lettering.push(step)
}

pub fn Plant.lay_climb(edit self, step: Step) {
  proved require @flesh > 0

  @flesh -= 1
  @climb.push(step)
}

// The bud opens, and any spare flesh can make as many leaves again.
pub fn Plant.burst_into_leaf(edit self) {
  spare = min(@flesh, bud_tiles)
  @leaves += @bud + spare
  @flesh -= spare
  @bud = 0
}

pub spec fn Plant.has_only_written_since(self, before: Plant) -> Bool {
  @size == before.size
    and @root == before.root
    and @climb == before.climb
    and @leaves == before.leaves
}

pub spec fn Plant.has_only_climbed_since(self, before: Plant) -> Bool {
  @size == before.size and @root == before.root and @lettering == before.lettering
}
