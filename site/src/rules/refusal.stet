// Each reason that a change can be refused for. ../refusals.stet has the words for them.
import ./instant { Minute }

pub type Refusal =
  // The containers and the pots.
  | gone
  | too_few
  | different_soups
  | same_tub
  | pot_in_use
  // The device's clock.
  | clock_behind
  // The time that a form was given.
  | no_time
  | in_future
  | before_cooking(tub: Int, cooked_at: Minute)
  | no_move
  | after_move(moved_at: Minute)
  | before_move(moved_at: Minute)
  | before_eating(eaten_at: Minute)
  | moved_since_frozen(tub: Int)
  | split_since_frozen(tub: Int)
  // Putting portions back.
  | poured_away(tub: Int)
  | serving_too_old
  | not_on_record
