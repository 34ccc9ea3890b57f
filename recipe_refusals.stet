// The two ways in which no recipe meets a request, and their words.

part of recipes

// The stocks can't make up a batch's mass. Neither figure includes the left-out components.
pub data NotEnoughStock { wanted: Fraction, available: Fraction }

pub NotEnoughStock is Shown {
  fn text(self) -> Text {
    claim never panics except ["deep recursion"]

    "can't make a batch of {@wanted} from stocks that have {@available}"
  }
}

// The target at `index`, counting from 0, can't be met together with those before it. In a batch
// that meets those, its share can be `lowest`, `highest` or anything between.
pub data UnmetTarget { index: Size, lowest: Share, highest: Share }

pub UnmetTarget is Shown {
  fn text(self) -> Text {
    claim never panics except ["deep recursion"]

    earlier = if @index == 0 { "" } else { " together with those before it" }
    range = range_text(@lowest, @highest, includes_end: true)
    "can't meet target number {@index + 1}{earlier}: its share can be {range}"
  }
}
