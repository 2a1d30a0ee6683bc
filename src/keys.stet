// What each key does.
import extra/tui { Key }
import ./game { Action }

// Letters work in either case, since Caps Lock is easy to hit.
pub fn action_for(key: Key) -> Action? {
  match key {
    :left => :bigger
    :right => :smaller
    :enter | :char(' ') => :give
    :backspace | :delete | :char('u' | 'U') => :take_back
    :char('r' | 'R') => :start_over
    :char('h' | 'H') => :hint
    :char('n' | 'N') => :next_level
    :char('p' | 'P') => :previous_level
    :char('?') => :help
    :char(char) => :digit(try char.to_digit(10))
    else => none
  }
}
