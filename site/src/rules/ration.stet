// How many tiles a potato starts with.
//
// Each gets enough for a root, an even share of the phrase and the whole climb. They can't all
// write more than an even share, so at least one is sure to have enough left to reach the light.
import ./setup { fewest_potatoes, most_potatoes }

pub type Rivals = Int where fewest_potatoes <= it <= most_potatoes

// The most tiles that a root may use on its way to the phrase.
pub const root_allowance = 9
pub const climb_length = 14

// These tiles can't be spent on racing. The bud opens into leaves in the light, and the husk
// stays behind to hold the face.
pub const bud_tiles = 22
pub const husk_tiles = 38

// The tiles that a potato can spend on racing.
pub fn flesh(grooves: Size, rivals: Rivals) -> Int {
  claim (result - root_allowance - climb_length) * rivals >= grooves

  root_allowance + grooves.ceil_div(rivals) + climb_length
}

pub fn whole_potato(grooves: Size, rivals: Rivals) -> Int {
  husk_tiles + bud_tiles + flesh(grooves, rivals)
}
