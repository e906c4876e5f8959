// What the print program says about its printer and its paper.
import ./drops
import ./line
import ./weave { Weave }

// Over 100 meters at 2,880 dots per inch.
export const max_width = 16_777_216

// The most bytes that a process can address.
const address_space = 1 << 47

// One nozzle of one ink. Both count from 0, and nozzle 0 is the one that the paper reaches first.
pub data Nozzle { ink: Int, number: Int }

pub fn are_on_head(blocked: [Nozzle], inks: Int, nozzles: Int) -> Bool {
  blocked.all(nozzle => 0 <= nozzle.ink < inks and 0 <= nozzle.number < nozzles)
}

// The numbers are plain, so that a bad one is an error for the caller and doesn't abort it.
pub data Settings {
  // Pixels in a row.
  width: Int,
  // Amounts in a pixel.
  inks: Int,
  // One to three volumes, smallest first, as shares of the largest. So the last is `solid`.
  drop_volumes: [u16],
  // The most that one pixel's drops may add up to. 250% is `solid * 250 / 100`.
  ink_limit: Int,
  // Nozzles for each ink.
  nozzles: Int,
  // Rows from one nozzle to the next.
  pitch: Int,
  // The fewest passes that cover each row. With 1, nothing can stand in for a blocked nozzle.
  overlap: Int,
  // In any order. A nozzle may be listed twice.
  blocked: [Nozzle],
  // How many nozzles rest at each end of the head, for every ink. One only fires where its drops
  // would otherwise be lost.
  rest: Int = 0,
}

pub table BadSettings | message: Str {
  width               | "the width has to be from 1 to 16,777,216 pixels"
  inks                | "there have to be from 1 to 16 inks"
  drop_volumes        | "there have to be 1 to 3 drop volumes, rising from above 0 to 65,535"
  ink_limit           | "the ink limit has to allow at least the smallest drop"
  nozzles             | "each ink has to have from 1 to 65,535 nozzles"
  pitch               | "the pitch has to be from 1 to 65,535 rows"
  overlap             | "the overlap has to be from 1 to the number of nozzles"
  blocked             | "a blocked nozzle isn't on the head"
  too_large           | "the rows under the head wouldn't fit in any memory"
  rest                | "the rest has to be from 0 to less than half of the nozzles"
}

// Says what's wrong, in a sentence.
export fn BadSettings.explain(self) -> Text { @message }

pub fn Settings.problem(self) -> BadSettings? {
  if not 1 <= @width <= max_width { return :width }
  if not 1 <= @inks <= drops.max_inks { return :inks }
  if not drops.are_valid_volumes(@drop_volumes) { return :drop_volumes }
  if @ink_limit < @drop_volumes[0] { return :ink_limit }
  if not 1 <= @nozzles <= weave.max_nozzles { return :nozzles }
  if not 1 <= @pitch <= weave.max_pitch { return :pitch }
  if not 1 <= @overlap <= @nozzles { return :overlap }
  if not are_on_head(@blocked, @inks, @nozzles) { return :blocked }

  span = Weave(@nozzles, @pitch, @overlap).span()
  if span * @inks * line.bytes_for(@width) > address_space { return :too_large }
  if not 0 <= @rest <= (@nozzles - 1) / 2 { :rest } else { none }
}
