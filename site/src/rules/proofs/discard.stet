part of discard

// One turn of the loop in `draw_from`. What's still wanted runs ahead of its exact share by at most
// one for each of the turns that are `done`.
proof fn rounding_adds_up_slowly(
  all_wanted: Int,
  all_available: Int,
  wanted: Int,
  available: Int,
  reach: Int,
  taken: Int,
  done: Int,
  count: Int,
) {
  require 0 <= all_wanted <= all_available and 0 <= wanted <= available and 0 <= reach <= available
  require 0 <= done < count
  require taken == if available == 0 { 0 } else { wanted * reach / available }

  spec ahead = wanted * all_available - all_wanted * available

  require 0 <= ahead <= done * all_available

  claim is_near_share(taken, all_wanted, reach, all_available, count)
  claim 0
    <= (wanted - taken) * all_available - all_wanted * (available - reach)
    <= (done + 1) * all_available

  spec extra = taken * all_available - all_wanted * reach
  if available > 0 {
    spec dropped = wanted * reach - taken * available
    prove 0 <= dropped < available
    prove 0 <= dropped * all_available <= available * all_available

    // This turn takes its part of what's ahead, less what rounding drops.
    prove extra * available == ahead * reach - dropped * all_available
    prove 0 <= ahead * reach <= ahead * available
  }

  prove -all_available <= extra <= ahead
}
