// The week that's being played, which the browser keeps between visits.
import json { Json }
import storage
import ./rules/moves { Move, replay }

data Progress { moves: List<Move> = [] }
Progress is Json

live progress = storage.slot("progress", Progress {})

pub live week = replay(@progress.value.moves)

pub fn play(move: Move) { @progress.change(saved => saved.moves.push(move)) }
