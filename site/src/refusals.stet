// What the page says when a change is refused.
import ./rules/refusal { Refusal }
import ./words

pub fn explain(refusal: Refusal) -> Text {
  match refusal {
    :gone => "That container isn't there any more."
    :too_few => "That container no longer has those portions."
    :different_soups => "Only containers of the same soup can be combined."
    :same_tub => "A container can't be poured into itself."
    :pot_in_use => "Some of that pot has been used or mixed, so it has to stay on the record."
    :clock_behind => "This device's clock is behind. Put it right before you change the soup."
    :no_time => "Enter a date and a time."
    :in_future => "That time is in the future."
    :before_cooking(tub, at) =>
      "That's before the soup in #{tub} was cooked, on {words.instant(at)}."
    :no_move => "That container has no move to change."
    :after_move(at) => "A move can only be put earlier, and this one was on {words.instant(at)}."
    :before_move(at) => "That's before its previous move, on {words.instant(at)}."
    :before_eating(at) =>
      "It can't go into the freezer before it was last eaten from, on {words.instant(at)}."
    :moved_since_frozen(tub) => "#{tub} was frozen then, and has moved since. If it came out earlier, change the time of that move first."
    :split_since_frozen(tub) => "#{tub} was frozen then, and has been split since. Move what came out to thawing, and change the time of that move first."
    :poured_away(tub) =>
      "#{tub} has since been poured into another container, so this can't be put back."
    :serving_too_old => "This entry is from before the board could put portions back."
    :not_on_record => "The pots' accounts don't have that entry."
  }
}
