// When a pika starves, and why.
import ./calendar
import ./larder { Larder }
import ./slope { Den }

pub table Cause | words: Str {
  no_hay        | "with no hay left"
  bitter_hay    | "with only bitter hay"
  away          | "away from home"
}

// Why a pika starved, by what it had on its last evening.
pub fn cause_of(larder: Larder, last_day: Int) -> Cause {
  spec is_bare = larder.pile.size == 0 and larder.mouth.size == 0
  spec is_pile_bitter = every hay in larder.pile { last_day < hay.sprig.mellows_on() }
  spec is_mouthful_bitter = every hay in larder.mouth { last_day < hay.sprig.mellows_on() }
  claim (result == :no_hay) == is_bare
  claim (result == :bitter_hay) == (not is_bare and is_pile_bitter and is_mouthful_bitter)

  held = larder.pile + larder.mouth
  if held.is_empty() { return :no_hay }
  if held.all(hay => hay.sprig.taste(last_day) == :bitter) { :bitter_hay } else { :away }
}

// `day` is the first morning that the pika is gone. Names come round again, so it's `den` and
// `born_on` that say which pika it was.
pub data Death { name: Text, den: Den, born_on: Int, day: Int, cause: Cause }

pub fn Death.when_and_why(self) -> Text { "in {calendar.date_of(@day)}, {@cause.words}" }

pub fn Death.epitaph(self) -> Text { "{@name} starved {@when_and_why()}." }

// Deaths on the same day go by their dens.
pub fn latest_first(deaths: [Death]) -> List<Death> {
  claim is_permutation(result, deaths)
  claim every i in 1..result.size {
    result[i - 1].day > result[i].day
      or (result[i - 1].day == result[i].day and result[i - 1].den <= result[i].den)
  }

  deaths.sorted_by(death => (-death.day, death.den))
}
