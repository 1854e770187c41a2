// Materials and steps that several modules' tests use.
import ./design { Step }
import ./materials { Amount, Material, Quantity }

pub fn satin(quantity: Quantity) -> Amount {
  Amount { material: Material { name: "satin", unit: "cm", is_trimming: false }, quantity }
}

pub fn trimming(name: Str, quantity: Quantity) -> Amount {
  Amount { material: Material { name, unit: "each", is_trimming: true }, quantity }
}

pub const cut = Step { name: "cut", is_permanent: true, amounts: [satin(100)] }
pub const short_cut = Step { ..cut, amounts: [satin(80)] }
pub const sew = Step { name: "sew" }
pub const zigzag = Step { name: "sew", pattern: "zigzag" }
pub const stones = Step { name: "stones", amounts: [satin(5), trimming("stone", 20)] }
pub const varnish = Step { name: "varnish", is_permanent: true }
pub const white_plumes = Step { name: "plumes", amounts: [trimming("white", 6)] }
pub const gold_plumes = Step { name: "plumes", amounts: [trimming("gold", 6)] }
