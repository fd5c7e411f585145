// The program's state, and what a student can do to it. It knows nothing about the screen.
import random { Rng }
import ./brush { Brush }
import ./challenge { Challenge, free_play, free_play_index }
import ./history { History }
import ./hold { Hold }
import ./plot { Plot, Risk }
import ./points { Group, Point, Spot, have_same_locks, locked_in }
import ./shaping { Reshape }
import ./stats { Sums }
import ./tilt
import ./locks

const nothing_in_reach = "There's no point under the brush."
const only_locked = "Those points are locked."

// Which line the shading is about.
pub type Shading = off | overall | group

pub type Dialog = help | confirm_quit
pub type Selection = nearest | under_brush | group | everything

pub type App {
  pub readonly cursor: Spot = Spot { x: 50, y: 50 },
  // The group that new points join.
  pub group: Group = :blue,
  pub brush: Brush = Brush {},
  // While this is on, each move of the cursor sprays.
  pub readonly is_spraying: Bool = false,
  pub readonly shading: Shading = :off,
  // What the last key has to tell the student.
  pub notice: Text = "",
  // The points in hand. The history gets one step for them, when they're put down.
  pub readonly held: Hold? = none,
  // The teacher's challenges, and then free play.
  pub readonly challenges: List<Challenge>,
  pub readonly challenge_index: Size = 0,
  pub dialog: Dialog? = none,
  // Each plot is under the index of its owner, which is a challenge with a table, or free play.
  pub readonly plots: Map<Size, Plot>,
  rng: Rng,
}
  claim @challenge_index < @challenges.size
  claim @challenges.last() == free_play
  // Each challenge has a plot, and there's no other.
  claim every index in 0..@challenges.size { @plots.has(plot_for(@challenges, index)) }
  claim every index, _ in @plots {
    index < @challenges.size and plot_for(@challenges, index) == index
  }
  // Each plot starts from its owner's points, and has exactly their locked ones.
  claim every index, plot in @plots {
    plot.start == @challenges[index].start and plot.history.has_locks_of(@challenges[index].start)
  }

  // Nothing is drawn, erased or undone under points that are in hand, so putting them down or back
  // can't lose any.
  claim if @held is some(held) {
    held.is_move_of(@plots[plot_for(@challenges, @challenge_index)].history.current)
  }

pub fn App.new(take challenges: List<Challenge>, seed: Int) -> App {
  challenges.push(free_play)
  var plots = Map<Size, Plot>()
  for index, one in challenges {
    invariant every at: Size {
      plots.has(at) == (at < index and plot_for(challenges, at) == at)
    }

    invariant every at, plot in plots { plot == Plot.new(challenges[at].start) }

    if plot_for(challenges, index) == index { plots[index] = Plot.new(one.start) }
  }

  App { challenges, plots, rng: random.new(seed) }
}

// Starts on a challenge, with a table's points as its plot's last saved design. It fails if one of
// the challenge's locked points isn't among them.
pub fn App.open(edit self, index: Size, rows: [Point]) {
  proved require @held is none and index < @challenges.size
  claim succeeds == locks.has_rows_for_locks(rows, (old @challenges)[index].start)
  claim if succeeds {
    @challenge_index == index and locks.differ_only_in_locks(@data(), rows)
  }

  // There's nothing to undo or to lose, and the lesson and the other plots are as they were.
  claim if succeeds {
    @plot().history == History.new(@data()) and @plot().last_saved == @data()
  }

  claim @challenges == old @challenges
  claim every other, plot in old @plots { other == @plot_index() or @plots[other] == plot }

  data = locks.with_locks_of(rows, @challenges[index].start)
  @challenge_index = index
  edit opened = @plot()
  opened.history = History.new(data)
  opened.last_saved = data
}

pub fn App.challenge(self) -> read Challenge { @challenges[@challenge_index] }

pub fn App.challenge_number(self) -> Size { @challenge_index + 1 }

// A challenge with no table uses free play's plot.
fn plot_for(challenges: [Challenge], index: Size) -> Size {
  if challenges[index].has_table() { index } else { free_play_index(challenges) }
}

pub fn App.plot_index(self) -> Size { plot_for(@challenges, @challenge_index) }

fn App.plot(self) -> edit Plot { @plots[@plot_index()] }

// The points stay on their plots, so a design can be tried against another challenge with no table.
pub fn App.step_challenge(edit self, step: Int) {
  proved require @held is none

  @challenge_index = (@challenge_index + step).floor_mod(@challenges.size)
}

// The points as the student sees them now.
pub fn App.data(self) -> [Point] {
  // Whatever was pressed, the challenge's locked points are all there, as its tables gave them.
  claim have_same_locks(result, @challenge().start)

  held = @held else return @plot().history.current
  proof hold.moves_no_lock(held.data, @plot().history.current)
  held.data
}

pub fn App.move(edit self, right: Int, up: Int) {
  if edit @held is some(held) {
    held.drag(right, up)
    @cursor = held.pivot
    return
  }

  @cursor = @cursor.moved(right, up)
  if @is_spraying { @spray() }
}

spec fn only_adds(before: [Point], after: [Point], count: Int) -> Bool {
  after.size == before.size + count and after.first_items(before.size) == before
}

pub fn App.place(edit self) {
  proved require @held is none
  claim @data() == old @data() + [Point { x: @cursor.x, y: @cursor.y, group: @group }]

  @plot().history.add([@cursor.point_in(@group)])
}

pub fn App.stamp(edit self) {
  proved require @held is none
  claim only_adds(old @data(), @data(), 15)

  @plot().history.add(@brush.cloud(@cursor, @group, edit @rng))
}

fn App.spray(edit self) {
  proved require @held is none
  claim only_adds(old @data(), @data(), 3)

  @plot().history.add(@brush.spray(@cursor, @group, edit @rng))
}

pub fn App.toggle_spray(edit self) {
  proved require @held is none

  @is_spraying = not @is_spraying
  if @is_spraying { @spray() }
}

pub fn App.stop_spraying(edit self) { @is_spraying = false }

fn App.is_in_reach(self, selection: Selection, point: Point) -> Bool {
  match selection {
    :nearest | :under_brush => @brush.covers(@cursor, point)
    :group => point.group == @group
    :everything => true
  }
}

fn App.finds_only_locked(self, selection: Selection) -> Bool {
  found = @data().filter(point => @is_in_reach(selection, point))
  not found.is_empty() and found.all(point => point.is_locked)
}

pub fn App.erase_nearest(edit self) {
  proved require @held is none

  match @brush.nearest(@cursor, @data()) {
    some(at) => {
      prove locked_in(@data()[..at] + @data()[at + 1..]) == locked_in(@data())
      @plot().history.set(@data()[..at] + @data()[at + 1..])
    }
    none if @finds_only_locked(:nearest) => @notice = only_locked
    none => @notice = nothing_in_reach
  }
}

pub fn App.erase_under_brush(edit self) {
  proved require @held is none

  if @finds_only_locked(:under_brush) { @notice = only_locked }
  kept = @data().filter(point => point.is_locked or not @brush.covers(@cursor, point))
  @plot().history.set(kept)
}

pub fn App.clear(edit self) {
  proved require @held is none

  @plot().history.set(@challenge().start)
  @notice = if @challenge().has_table() {
    "Back to the starting points. Press u to undo."
  } else {
    "Cleared. Press u to undo."
  }
}

pub fn App.undo(edit self) {
  proved require @held is none

  if not @plot().history.undo() { @notice = "There's nothing to undo." }
}

pub fn App.redo(edit self) {
  proved require @held is none

  if not @plot().history.redo() { @notice = "There's nothing to redo." }
}

pub fn App.pick_up(edit self, selection: Selection) {
  proved require @held is none
  claim @data() == old @data()

  data = @plot().history.current
  nearest = @brush.nearest(@cursor, data)
  @held = hold.pick_up(data, at => if selection is :nearest {
    nearest == at
  } else {
    not data[at].is_locked and @is_in_reach(selection, data[at])
  })

  if @held is some(held) {
    @cursor = held.pivot
    @is_spraying = false
  } else if @finds_only_locked(selection) {
    @notice = only_locked
  } else {
    @notice = match selection {
      :nearest | :under_brush => nothing_in_reach
      :group => "There are no {@group.name} points. Choose a group with 1 to 4."
      :everything => "There are no points yet."
    }
  }
}

pub fn App.reshape(edit self, change: Reshape) {
  edit held = @held else return
  held.reshape(change) catch refusal { @notice = refusal.notice }
}

pub fn App.put_down(edit self) {
  claim @held is none and @data() == old @data()

  if @held.take() is some(held) {
    proof hold.moves_no_lock(held.data, @plot().history.current)
    @plot().history.set(held.data)
  }
}

pub fn App.put_back(edit self) { @held = none }

pub fn App.next_shading(edit self) {
  @shading = Shading.all[(Int(@shading) + 1) % Shading.all.size]
}

// Returns the totals behind the line that's shaded for, or none if the shading is off.
pub fn App.shaded_sums(self) -> Sums? {
  claim (result is none) == (@shading is :off)
  claim if @shading is :overall { result == stats.sums(@data()) }
  claim if @shading is :group {
    result == stats.sums(@data().filter(point => point.group == @group))
  }

  match @shading {
    :off => none
    :overall => stats.sums(@data())
    :group => stats.sums(points.members(@data(), @group))
  }
}

pub fn App.starred_spot(self) -> Spot? {
  claim result == if @shaded_sums() is some(totals) { tilt.strongest_spot(totals) } else { none }

  tilt.strongest_spot(try @shaded_sums())
}

pub fn App.jump_to_star(edit self) {
  if @shading is :off { @shading = :overall }
  if @starred_spot() is some(spot) { @cursor = spot }
}

pub fn App.mark_saved(edit self) {
  claim @plot().last_saved == old @data()

  @plot().last_saved = @data()
}

// The points of any plot, with those in hand where they'd be put down.
pub fn App.data_of(self, index: Size) -> [Point] {
  if index == @plot_index() { @data() } else { @plots[index].history.current }
}

// Returns what quitting would lose, by the index of each plot that has something to lose.
pub fn App.plots_at_risk(self) -> Map<Size, Risk> {
  claim result.is_empty() == every index, plot in @plots { plot.risk(@data_of(index)) is none }

  var risks = Map<Size, Risk>()
  for index, plot in @plots {
    if plot.risk(@data_of(index)) is some(risk) { risks[index] = risk }
  }

  risks
}
