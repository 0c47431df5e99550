// One person's word that a child won't come to one session.
import time { Date }

pub type Move = skip | undo

// What a skip would give up.
pub type Stake = nothing | place | reserve_number

// What someone saw of a session when they skipped it, or undid that. If the `stake` has changed
// since, they weren't warned of it. `moves_made` stops a late skip from overturning a newer undo.
pub data Plan { day: Date, next_move: Move, stake: Stake, moves_made: Int }
