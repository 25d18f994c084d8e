// The count of sprigs that have been eaten. This is the only way to add to it, so any code that
// feeds a pika has to prove that the sprig is neither bitter nor spoiled.
import ./flora { Sprig }

pub type Meals { pub readonly count: Int = 0 }

pub fn Meals.new() -> Meals { Meals {} }

pub fn Meals.add(edit self, sprig: Sprig, today: Int) {
  proved require sprig.taste(today) == :good
  claim @count == old @count + 1

  @count += 1
}
