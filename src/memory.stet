// What one player remembers of her loaf, and how they judge other loaves by it.
import ./oven { Loaf, Quality, Strength }

const tolerance = 3  // A memory isn't exact: a loaf that's this close satisfies it.
const near_miss = 10

pub data Memory { quality: Quality, strength: Strength }

fn Memory.distance(self, loaf: Loaf) -> Int { (loaf.strength(@quality) - @strength).abs() }

pub fn Memory.is_satisfied_by(self, loaf: Loaf) -> Bool {
  claim result == (@strength - tolerance <= loaf.strength(@quality) <= @strength + tolerance)

  @distance(loaf) <= tolerance
}

// What a player privately makes of a loaf.
pub type Taste = far_under | under | right | over | far_over

pub fn Memory.taste(self, loaf: Loaf) -> Taste {
  claim (result is :right) == @is_satisfied_by(loaf)
  claim if result is :far_under | :under { loaf.strength(@quality) < @strength }
  claim if result is :far_over | :over { loaf.strength(@quality) > @strength }

  // These are the numbers in NOTES.md, written out so that a slip in a constant can't change both.
  spec miss = (loaf.strength(@quality) - @strength).abs()
  claim (result is :under | :over) == (3 < miss <= 10)
  claim (result is :far_under | :far_over) == (miss > 10)

  if @is_satisfied_by(loaf) { return :right }
  is_far = @distance(loaf) > near_miss
  if loaf.strength(@quality) < @strength {
    if is_far { :far_under } else { :under }
  } else {
    if is_far { :far_over } else { :over }
  }
}

// What a player tells the others about a loaf, as against an earlier one.
pub data Comparison { quality: Quality, direction: Direction, progress: Progress }
pub type Direction = less | same | more
pub type Progress = right | closer | no_closer | further

// Whether each part of a comparison is true. It doesn't use the code's helpers.
pub spec fn is_truthful(said: Comparison, memory: Memory, loaf: Loaf, earlier: Loaf) -> Bool {
  now = loaf.strength(memory.quality)
  before = earlier.strength(memory.quality)
  gap = max(now - memory.strength, memory.strength - now)
  earlier_gap = max(before - memory.strength, memory.strength - before)
  direction_is_true = match said.direction {
    :less => now < before
    :same => now == before
    :more => now > before
  }

  progress_is_true = match said.progress {
    :right => gap <= tolerance
    :closer => tolerance < gap < earlier_gap
    :no_closer => tolerance < gap and gap == earlier_gap
    :further => tolerance < gap and gap > earlier_gap
  }

  said.quality == memory.quality and direction_is_true and progress_is_true
}

pub fn Memory.compare(self, loaf: Loaf, earlier: Loaf) -> Comparison {
  claim is_truthful(result, self, loaf, earlier)

  gain = loaf.strength(@quality) - earlier.strength(@quality)
  approach = @distance(earlier) - @distance(loaf)
  Comparison {
    quality: @quality,
    direction: if gain < 0 { :less } else if gain > 0 { :more } else { :same },
    progress: match approach.sign() {
      _ if @is_satisfied_by(loaf) => :right
      1 => :closer
      0 => :no_closer
      else => :further
    },
  }
}
