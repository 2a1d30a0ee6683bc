// What each key does.
import extra/tui { Key, Mods }
import ./game { Action, MapAction }
import ./saving { Command }

pub fn command_for(key: Key, mods: Mods, is_on_map: Bool) -> Command? {
  if is_on_map { :on_map(try map_action_for(key, mods)) } else { :play(try action_for(key, mods)) }
}

// Letters work in either case, since Caps Lock is easy to hit.
fn action_for(key: Key, mods: Mods) -> Action? {
  // This is how some terminals send Backspace.
  if key is :char('h') and mods is :ctrl { return :take_back }
  if mods is not :plain { return none }

  match key {
    :left => :bigger
    :right => :smaller
    :enter | :char(' ') => :give
    :backspace | :delete | :char('u' | 'U') => :take_back
    :char('r' | 'R') => :start_over
    :char('h' | 'H') => :hint
    :char('n' | 'N') => :next_level
    :char('p' | 'P') => :previous_level
    :char('m' | 'M') => :show_map
    :char('?') => :help
    :char(char) => :digit(try char.to_digit(10))
    else => none
  }
}

fn map_action_for(key: Key, mods: Mods) -> MapAction? {
  if mods is not :plain { return none }

  match key {
    :left => :left
    :right => :right
    :up => :up
    :down => :down
    :enter | :char(' ') => :visit
    :escape | :char('m' | 'M') => :go_back
    else => none
  }
}
