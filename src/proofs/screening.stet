// Why a scan misses no stray, and why only a stray can go wrong.
part of screening

spec fn DivisionBlock.picked_at(self, pick: Int) -> Division {
  require 0 <= pick < most_places + batch_size

  @division_at(@picked.places[pick])
}

spec fn DivisionBlock.has_picks_below(self, end: Int) -> Bool {
  @picked.count <= end <= most_places
    and @picked.are_in_order()
    and every pick in 0..@picked.count { @picked.places[pick] < end }
}

spec fn DivisionBlock.has_rows(
  self,
  estimates: [[i32; batch_size]; divider.step_count],
  k: Int,
  pick: Int,
) -> Bool {
  require 0 <= k < batch_size, 0 <= pick < most_places + batch_size

  every step in 0..divider.step_count {
    estimates[step][k] >> row_shift == @picked_at(pick).row_at(step)
  }
}

// Each stray that's yet to be returned has its bit set, or is among the picks after the batch.
pub spec fn Scan.is_sound(self, block: DivisionBlock, bands: Bands) -> Bool {
  (picked, batch) = (block.picked, @batch_end - batch_size)
  block.has_picks_below(@end)
    and @done <= @end
    and @batch_end < most_places + batch_size
    and (every place in 0..@end { picked.has(place) or bands.keep(block.division_at(place)) })
    and (every pick in 0..min(@batch_end, picked.count) {
      picked.places[pick] < @done
        or bands.keep(block.picked_at(pick))
        or has_bit(@strays, pick - batch)
    })
    and (every pick in @batch_end..picked.count { picked.places[pick] >= @done })
    and every k in 0..64 {
      if has_bit(@strays, k) {
        k < batch_size
          and 0 <= batch
          and batch + k < picked.count
          and picked.places[batch + k] >= @done
          and block.has_rows(@estimates, k, batch + k)
      }
    }
}

proof fn all_are_picked(block: DivisionBlock, end: Int) {
  require block.has_picks_below(end), block.picked.count == end
  claim every pick in 0..end { block.picked.places[pick] == pick }

  prove every pick in 0..end { block.picked.places[pick] >= pick }
}

// A division that keeps to its column's band is right on the chip.
pub proof fn kept_is_right(chip: Table, sound: Bands, division: Division) {
  require sound.are_sound_in(chip), sound.keep(division)
  claim not is_wrong(chip, division)
}

proof fn kept_are_right(block: DivisionBlock, chip: Table, sound: Bands, from: Int, to: Int) {
  require 0 <= from <= to <= most_places, sound.are_sound_in(chip)
  require every place in from..to { sound.keep(block.division_at(place)) }
  claim every lane: Lane {
    block.wrong_before(chip, lane, to) == block.wrong_before(chip, lane, from)
  }

  decreases to - from

  if from < to { kept_are_right(block, chip, sound, from, to - 1) }
}
