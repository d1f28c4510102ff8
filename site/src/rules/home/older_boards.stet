// Every allowance for a board that was saved before portions could be put back. Its servings are
// read with an `id` of 0 and no `pots`, and its containers with no `eatings`.
part of home

// Without its pots, there's no telling whose accounts the portions would return to.
fn Serving.is_too_old_to_put_back(self) -> Bool { @pots.is_empty() }

// Tells a serving from the others in a list. One with no id goes by its position there.
pub fn Serving.list_key(self, position: Int) -> (Int, Int) {
  (@id, if @id == 0 { position } else { 0 })
}

// When a container was last eaten from. An older board has that only in its diary.
fn Home.last_eaten_from(self, number: Int) -> Minute? {
  require @kitchen.tubs.has(number)

  in_diary = @diary.filter(it => it.tub == number and it.fate == :eaten).map(it => it.at)
  (@kitchen.tubs[number].eatings.map(it => it.at) + in_diary).max()
}
