// Materials and steps that several modules' tests use.
import ./design { Card, Design, Step }
import ./materials { Amount, Material, Quantity }
import ./pieces { Batch, Scrap, Ticket }
import ./workshop { Workshop }

pub fn satin(quantity: Quantity) -> Amount {
  Amount { material: Material { name: "satin", unit: "cm", is_trimming: false }, quantity }
}

pub fn trimming(name: Str, quantity: Quantity) -> Amount {
  Amount { material: Material { name, unit: "each", is_trimming: true }, quantity }
}

pub const cut = Step { name: "cut", is_permanent: true, amounts: [satin(100)] }
pub const short_cut = Step { ..cut, amounts: [satin(80)] }
pub const sew = Step { name: "sew" }
pub const zigzag = Step { name: "sew", pattern: "zigzag" }
pub const stones = Step { name: "stones", amounts: [satin(5), trimming("stone", 20)] }
pub const varnish = Step { name: "varnish", is_permanent: true }
pub const white_plumes = Step { name: "plumes", amounts: [trimming("white", 6)] }
pub const gold_plumes = Step { name: "plumes", amounts: [trimming("gold", 6)] }

pub fn design_of(part: Str, steps: [Step]) -> Design {
  Design { name: "test", cards: [Card { part, steps }] }
}

// A design whose skirt has other steps in size G.
pub fn with_own_g(steps: [Step], g_steps: [Step]) -> Design {
  var sized = design_of("skirt", steps)
  sized.cards[0].by_size["G"] = g_steps
  sized
}

pub fn g_skirts(first: Quantity, last: Quantity) -> Batch {
  Batch { part: "skirt", size: "G", first, last }
}

pub fn skirts(first: Quantity, last: Quantity) -> Batch {
  Batch { part: "skirt", size: "M", first, last }
}

pub fn scrap_of(part: Str, number: Quantity, done: [Step]) -> Scrap {
  Scrap { ticket: Ticket { part, size: "M", number }, done }
}

// Ten skirts are ordered. Numbers 1 to 4 are finished, 5 and 6 are sewn, and 7 and 8 are cut.
pub fn halfway() -> Workshop {
  var floor = Workshop.new()
  floor.order("M", 10)
  floor.approve(design_of("skirt", [cut, sew, white_plumes]))
  _ = floor.work(skirts(1, 8), "cut")
  _ = floor.work(skirts(1, 6), "sew")
  _ = floor.work(skirts(1, 4), "plumes")
  floor
}
