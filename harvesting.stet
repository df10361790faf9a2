// Advises which combs to cut from a hive, and cuts them.

part of hive

pub type BadCut = no_such_bar(Int) | holds_young(Int)

BadCut is Shown {
  fn text(self) -> Text {
    match self {
      :no_such_bar(bar) => "the hive has no bar {bar}"
      :holds_young(bar) => "the comb on bar {bar} holds young"
    }
  }
}

// Recommends ripe combs to cut today, so that at least `leave_mg` of honey stays in the hive, and
// says what cutting them would do. Nothing is cut.
export fn Hive.advise_harvest(self, leave_mg: Mg) -> Harvest {
  // **The young are never harvested.**
  claim every bar in result.bars {
    @combs.can_cut(bar) and @combs.bars[bar].is_ripe(@rates.ripe_percent)
  }

  // **What I asked to leave is left,** but no ripe comb is left without need.
  claim @combs.honey_on(result.bars) <= max(@combs.honey() - leave_mg, 0)
  claim result.left.honey_mg >= min(leave_mg, @combs.honey())
  claim every bar in 0..@combs.bars.size {
    if @combs.bars[bar].is_ripe(@rates.ripe_percent) and not result.bars.has(bar) {
      @combs.honey_on(result.bars) + @combs.bars[bar].honey_mg > @combs.honey() - leave_mg
    }
  }

  var combs = copy @combs
  cut_bars(edit combs, choose_bars(@combs, leave_mg, @rates), @rates)
}

// Cuts the combs on these bars, ripe or not. If any bar is refused, nothing is cut.
export fn Hive.harvest(edit self, bars: [Int]) -> Harvest fails BadCut {
  claim same as Hive.cut

  @cut(bars)
}

fn Hive.cut(edit self, bars: [Int]) -> Harvest fails BadCut {
  // **The young are never harvested.**
  claim succeeds == every bar in bars { (old @combs).can_cut(bar) }
  claim if fails { identical(self, old self) }
  claim @combs.has_young_of(old @combs) and identical(@adults, old @adults)
  claim if succeeds { result.bars == bars and result.left == @stores() }

  // The named combs are cut whole, and nothing else changes but the bees' mood.
  claim if succeeds { @combs.is_cut_from(old @combs, bars) }
  claim identical(self, Hive { ..old self, combs: @combs, upset_ppm: @upset_ppm })

  // **No risk without a warning.** A cut never makes the bees forget an earlier one.
  claim @upset_ppm >= old @upset_ppm
  claim if succeeds and result.rebuilding.cells > 0 { @upset_ppm > 0 }

  // **No food from nowhere,** and no more is taken than those combs held.
  claim if succeeds {
    @combs.honey() == (old @combs).honey() - result.taken.honey_mg
      and @combs.pollen() == (old @combs).pollen() - result.taken.pollen_mg
      and result.taken.honey_mg <= (old @combs).honey_on(bars)
  }

  // **Cut wax is paid for,** at the price that `live_day` charges.
  claim if succeeds {
    @combs.cells() == (old @combs).cells() - result.rebuilding.cells
      and result.rebuilding.is_priced_by(@rates)
      and @combs.cells_to_rebuild == old @combs.cells_to_rebuild + result.rebuilding.cells
  }

  for bar in bars {
    comb = @combs.bars.get(bar) else fail :no_such_bar(bar)
    if comb.has_young() { fail :holds_young(bar) }
  }

  cells_before = @combs.built_cells()
  cut = cut_bars(edit @combs, bars, @rates)
  @upset_ppm = upset_by_cut(@upset_ppm, cut.rebuilding.cells, cells_before)
  cut
}

// Cuts the combs that `advise_harvest` recommends.
export fn Hive.harvest_leaving(edit self, leave_mg: Mg) -> Harvest {
  claim same as Hive.cut_leaving

  @cut_leaving(leave_mg)
}

fn Hive.cut_leaving(edit self, leave_mg: Mg) -> Harvest {
  // **What I asked to leave is left.**
  claim result.left.honey_mg == @combs.honey() >= min(leave_mg, (old @combs).honey())
  claim @combs.honey() == (old @combs).honey() - result.taken.honey_mg
  claim @combs.has_young_of(old @combs) and identical(@adults, old @adults)

  // It does just what the advice said, so the advice's weights and prices are true too.
  claim result == (old self).advise_harvest(leave_mg)
  claim @combs.is_cut_from(old @combs, result.bars)
  claim @combs.pollen() == (old @combs).pollen() - result.taken.pollen_mg
  claim @combs.cells() == (old @combs).cells() - result.rebuilding.cells
  claim result.rebuilding.is_priced_by(@rates)
  claim @combs.cells_to_rebuild == old @combs.cells_to_rebuild + result.rebuilding.cells
  claim identical(self, Hive { ..old self, combs: @combs, upset_ppm: @upset_ppm })
  claim @upset_ppm >= old @upset_ppm

  @cut(@advise_harvest(leave_mg).bars) catch _ { panic("advised combs can always be cut") }
}
