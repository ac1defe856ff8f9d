// Where the blocks of a pallet, a batch or the whole yard have got to.
import json { Json }
import sql { Row }

pub type Counts {
  pub readonly made: Size,
  pub readonly in_stock: Size,
  pub readonly shipped: Size,
  pub readonly tested: Size,
  pub readonly broken: Size,
}
  claim @made == @in_stock + @shipped + @tested + @broken

pub Counts is Json
pub Counts is Row
