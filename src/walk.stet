// One attempt at a puzzle: the moves so far, and the ox as it was after each.
import ./moves { Move, Route }
import ./ox { Ox, Panel, is_weathered }
import ./puzzle { Puzzle }
import ./routes { can_win, followed, wins }
import ./solver
import ./town { Square, Town }
import ./winnable { find_last_winnable }

part proofs/walk

pub type Walk { pub readonly puzzle: Puzzle, pub readonly route: List<Move>, trail: List<Ox> }
  // The ox is just what the moves that still stand have made it.
  claim @trail.size == @route.size + 1
  claim every i in 0..@trail.size {
    followed(@puzzle.town, Ox { pose: @puzzle.start }, @route[..i]) == @trail[i]
  }

  // It never stands in a house or an oven.
  claim every ox in @trail { ox.pose.fits(@puzzle.town) }

  // Its clock keeps to the number of moves that still stand.
  claim every i in 0..@trail.size { @trail[i].clock == min(i + 1, @puzzle.town.settles_on()) }

  // The ox only ever enters the festival head first.
  claim every ox in @trail { not ox.pose.has_hind_on_festival(@puzzle.town) }

pub type Status = walking | ruined | won
pub type Refusal = blocked(Square) | finished

pub fn Walk.new(take puzzle: Puzzle) -> Walk {
  claim result.puzzle == puzzle and result.route.is_empty()
  claim every panel: Panel { result.ox().dampness(panel) == 0 }

  Walk { route: [], trail: [Ox { pose: puzzle.start }], puzzle }
}

pub fn Walk.ox(self) -> Ox {
  claim followed(@puzzle.town, Ox { pose: @puzzle.start }, @route) == result

  @trail[@route.size]
}

pub fn Walk.status(self) -> Status {
  claim (result is :won) == wins(@puzzle.town, Ox { pose: @puzzle.start }, @route)
  claim if result is :won {
    every panel: Panel { @ox().dampness(panel) < ox.soaked }
  }

  claim if result is :won { @route.size > @puzzle.shortest.size }
  claim (result is :ruined) == @ox().is_ruined()

  if @ox().is_ruined() { :ruined } else if @ox().has_won(@puzzle.town) { :won } else { :walking }
}

// The move whose wind is blowing now. That's the next one, or the last if the walk is over.
pub fn Walk.move_in_view(self) -> Int {
  if @status() is :walking { @route.size + 1 } else { @route.size }
}

pub fn Walk.refusal(self, move: Move) -> Refusal? {
  if @status() is not :walking { return :finished }
  :blocked(try @ox().pose.obstacle(@puzzle.town, move))
}

pub fn Walk.make(edit self, move: Move) {
  claim fails
    == ((old self).status() is not :walking or (old self).ox().after(@puzzle.town, move) is none)
  claim if fails { self == old self } else { @route == old @route + [move] }
  claim @puzzle == old @puzzle
  claim if succeeds and @ox().has_won(@puzzle.town) { move is :forward | :left | :right }

  // The forecast is true: the move gets its number's wind, whatever was done or taken back before.
  claim if succeeds {
    is_weathered((old self).ox(), @ox(), @puzzle.town, @puzzle.town.wind_on(@route.size))
  }

  if @refusal(move) is some(refusal) { fail refusal }
  next = @ox().after(@puzzle.town, move) else panic("a move that isn't refused can be made")
  @route.push(move)
  @trail.push(next)
}

pub fn Walk.take_back(edit self, count: Size) {
  require count <= @route.size

  claim @route == (old @route)[..(old @route).size - count] and @puzzle == old @puzzle

  @route.truncate(@route.size - count)
  @trail.truncate(@route.size + 1)
}

pub type Hint =
  | go_on(List<Move>)  // This is the quickest way to win from here.
  | take_back(Size)    // There's no way to win until this many moves are taken back.

pub fn Walk.hint(self) -> Hint {
  claim terminates
  claim never panics
  claim if result is :go_on(route) { wins(@puzzle.town, @ox(), route) }
  claim every other: Route {
    if wins(@puzzle.town, @ox(), other.moves) {
      result is :go_on(route) and route.size <= other.moves.size
    }
  }

  // The moves can be taken back, the walk can then be won, and taking back fewer wouldn't do.
  claim if result is :take_back(count) {
    1 <= count <= @route.size
      and @could_win_after(@route.size - count)
      and every fewer in 0..count { not @could_win_after(@route.size - fewer) }
  }

  if solver.best_route(@puzzle.town, @ox()) is some(route) { return :go_on(route) }

  // The start can be won, so go back to the last ox that could.
  proof routes.shows_it_can_win(@puzzle.town, @trail[0], Route { moves: @puzzle.best })
  earlier = @trail[..@route.size]
  moves_kept = find_last_winnable(@puzzle.town, earlier) else panic("the start can be won")
  :take_back(@route.size - moves_kept)
}

// Was there still a way to win when only this many of the moves had been made?
pub spec fn Walk.could_win_after(self, made: Int) -> Bool {
  0 <= made <= @route.size
    and followed(@puzzle.town, Ox { pose: @puzzle.start }, @route[..made]) is some(ox)
    and can_win(@puzzle.town, ox)
}
