// How much one account may store. Anyone can sign up, and every row is held in memory.
import ./menu { Dish }

// That's ten years of weekly dinners, each with a menu of 100 dishes.
pub const max_bytes = 40_000_000

// A final dinner has to be reopened to be canceled, and its menu may have grown. If its restaurant
// is gone, the host can't shrink that, so reopening has this much more, which any one menu fits in.
pub const reopening_bytes = 1_000_000

// Roughly what a restaurant or a dinner with these dishes takes. The seats are in the fixed part,
// so nothing that a diner does is refused for lack of room.
pub fn bytes_for(dishes: [Dish]) -> Size {
  16_000 + dishes.sum(dish => 150 + dish.name.size + dish.ingredients.sum(name => 24 + name.size))
}
