// Where the blocks of a pallet, a batch or the whole yard have got to.
import json { Json }
import sql { Row }

pub type Counts {
  pub readonly made: Size,
  pub readonly in_stock: Size,
  pub readonly shipped: Size,
  pub readonly tested: Size,
  pub readonly broken: Size,
}
  claim @made == @in_stock + @shipped + @tested + @broken

pub Counts is Json
pub Counts is Row

// The ways that a block can leave the stock.
pub type Fate = shipped | tested | broken

// It's none if there aren't that many in stock.
pub fn Counts.after(self, fate: Fate, blocks: Size) -> Counts? {
  claim (result is none) == (blocks > @in_stock)
  claim if result is some(left) {
    left.made == @made
      and left.in_stock == @in_stock - blocks
      and left.gone(fate) == @gone(fate) + blocks
      and every other: Fate { other == fate or left.gone(other) == @gone(other) }
  }

  if blocks > @in_stock { return none }
  in_stock = @in_stock - blocks
  match fate {
    :shipped => Counts { ..self, in_stock, shipped: @shipped + blocks }
    :tested => Counts { ..self, in_stock, tested: @tested + blocks }
    :broken => Counts { ..self, in_stock, broken: @broken + blocks }
  }
}

// It's none if there aren't that many at sites.
pub fn Counts.after_return(self, sound: Size, broken: Size) -> Counts? {
  claim (result is none) == (sound + broken > @shipped)
  claim if result is some(after) {
    after.made == @made
      and after.in_stock == @in_stock + sound
      and after.shipped == @shipped - sound - broken
      and after.tested == @tested
      and after.broken == @broken + broken
  }

  if sound + broken > @shipped { return none }
  shipped = @shipped - sound - broken
  Counts { ..self, in_stock: @in_stock + sound, shipped, broken: @broken + broken }
}

pub spec fn Counts.gone(self, fate: Fate) -> Int {
  match fate {
    :shipped => @shipped
    :tested => @tested
    :broken => @broken
  }
}
