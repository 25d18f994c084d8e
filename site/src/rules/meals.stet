// The count of sprigs that have been eaten. This is the only way to add to it, so a sprig is
// never counted unless it's good. stomach.stet does the same for what a pika swallows.
import ./flora { Sprig }

pub type Meals { pub readonly count: Int = 0 }

pub fn Meals.new() -> Meals { Meals {} }

pub fn Meals.add(edit self, sprig: Sprig, today: Int) {
  proved require sprig.taste(today) == :good
  claim @count == old @count + 1

  @count += 1
}
