// What each key does.
import extra/tui { Key, Mods }
import ./app { App }

const stride = 5

// Returns how far a key moves to the right and up. With Shift, that's one unit.
fn movement(key: Key, mods: Mods) -> (Int, Int)? {
  step = if mods.has_shift or key is :char('A'..='Z') { 1 } else { stride }
  match key {
    :left | :char('h' | 'H') => (-step, 0)
    :down | :char('j' | 'J') => (0, -step)
    :up | :char('k' | 'K') => (0, step)
    :right | :char('l' | 'L') => (step, 0)
    else => none
  }
}

// Returns false if the key means nothing here.
pub fn press(edit state: App, key: Key, mods: Mods) -> Bool {
  // While points are in hand, no key loses a point, recolors one, or moves one that isn't held.
  claim if old state.held is some(held) { held.is_move_of(state.data()) }

  // No key changes a plot that's out of sight, and one that changes the challenge changes no plot.
  claim state.challenges == old state.challenges
  claim every index, plot in old state.plots {
    if index != (old state).plot_index() or state.challenge_index != old state.challenge_index {
      state.plots[index] == plot and state.data_of(index) == (old state).data_of(index)
    }
  }

  if mods is not :plain | :shift { return false }
  state.notice.clear()
  if movement(key, mods) is some((right, up)) {
    state.move(right, up)
    return true
  }

  if state.held is none {
    press_to_draw(edit state, key)
  } else {
    press_while_holding(edit state, key)
  }
}

fn press_while_holding(edit state: App, key: Key) -> Bool {
  match key {
    :char('r') => state.reshape(:turn_left)
    :char('R') => state.reshape(:turn_right)
    :char('w') => state.reshape(:wider)
    :char('W') => state.reshape(:narrower)
    :char('t') => state.reshape(:taller)
    :char('T') => state.reshape(:shorter)
    :char('m') => state.next_shading()
    :enter | :char(' ') => state.put_down()
    :escape | :char('u') => state.put_back()
    else => return false
  }

  true
}

fn press_to_draw(edit state: App, key: Key) -> Bool {
  proved require state.held is none

  match key {
    :char(' ') => state.place()
    :char('s') => state.toggle_spray()
    :escape => state.stop_spraying()
    :char('c') => state.stamp()
    :char('v') => state.brush.next_shape()
    :char('[') => state.brush.shrink()
    :char(']') => state.brush.grow()
    :char('x') => state.erase_nearest()
    :char('X') => state.erase_under_brush()
    :char('C') => state.clear()
    :char('u') => state.undo()
    :char('U') => state.redo()
    :char('d') | :enter => state.pick_up(:nearest)
    :char('b') => state.pick_up(:under_brush)
    :char('g') => state.pick_up(:group)
    :char('a') => state.pick_up(:everything)
    :char('m') => state.next_shading()
    :char('*') => state.jump_to_star()
    :char('n') => state.step_challenge(1)
    :char('p') => state.step_challenge(-1)
    :char('1') => state.group = :blue
    :char('2') => state.group = :orange
    :char('3') => state.group = :green
    :char('4') => state.group = :pink
    else => return false
  }

  true
}
