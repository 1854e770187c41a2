// Which sizes an approval covers, and what a part's approvals leave in force for each size.
import ./design { Card, Step }

pub type Sizes =
  | every_size        // Even one that's first ordered later.
  | only(List<Text>)  // In the order that they were written.

pub spec fn Sizes.covers(self, size: Text) -> Bool {
  match self {
    :every_size => true
    :only(names) => names.has(size)
  }
}

pub type BadSize = repeated(Text) | not_ordered(Text)

pub BadSize is Shown {
  fn text(self) -> Text {
    match self {
      :repeated(size) => "size {size} is listed twice"
      :not_ordered(size) => "size {size} hasn't been ordered"
    }
  }
}

// An approval can name only sizes that have been ordered, and each just once.
pub fn checked_sizes(names: [Text], is_ordered: fn(Str) -> Bool) -> Sizes {
  var seen = Set<Text>()
  for size in names {
    if not is_ordered(size) { fail BadSize.not_ordered(size) }
    if not seen.add(size) { fail BadSize.repeated(size) }
  }

  :only(names)
}

// One part's steps in one size, and the design that they came from.
pub data Approved { design: Text, steps: List<Step> }

// What's in force for one part.
pub data InForce {
  // For the sizes that aren't in `by_size`. Only a plain approval sets it.
  usual: Approved? = none,
  by_size: Map<Text, Approved> = Map(),
}

pub fn InForce.for_size(self, size: Str) -> read Approved? { @by_size.get(size) else @usual }

pub fn InForce.approve(edit self, design_name: Str, card: Card, sizes: Sizes) {
  // The latest approval that covers a size is the one that counts.
  claim every size: Text {
    if sizes.covers(size) {
      @for_size(size) is some(now)
        and now.design == design_name
        and now.steps == card.steps_for(size)
    } else {
      @for_size(size) == (old self).for_size(size)
    }
  }

  names = match sizes {
    :only(named) => named
    :every_size => {
      self = InForce { usual: Approved { design: design_name, steps: card.steps } }
      card.by_size.keys()
    }
  }

  spec before = @by_size
  for at, size in names {
    invariant every other: Text {
      if names[..at].has(other) {
        @by_size.get(other) is some(now)
          and now.design == design_name
          and now.steps == card.steps_for(other)
      } else {
        @by_size.get(other) == before.get(other)
      }
    }

    @by_size[size] = Approved { design: design_name, steps: card.steps_for(size) }
  }
}
