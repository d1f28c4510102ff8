// Where some soup has been since it was cooked. No age is ever stored, so there's none to reset.
// Each clock is read from this record, which is why a cut can be logged long after it happened.
import json { Json }
import ./instant { Minute, hour, redated }
import ./limits { Limit, Limits }
import ./power { Conditions, Spell }

part proofs/history
part proofs/minutes

pub table Place | label: Str {
  stove         | "Stove"
  fridge        | "Fridge"
  freezer       | "Freezer"
  thawing       | "Thawing"
}

pub Place is Json

pub data Stay { place: Place, from: Minute, until: Minute } where from <= until

pub Stay is Json

pub type History {
  pub readonly cooked_at: Minute,
  pub readonly earlier: List<Stay>,
  pub readonly place: Place,
  pub readonly since: Minute,
  // When it first left the freezer. Freezing it again doesn't change this.
  pub readonly thawed_at: Minute?,
}
  // No minute since cooking is left out.
  claim @cooked_at + @earlier.sum(stay => stay.until - stay.from) == @since
  claim fits_together(@cooked_at, @earlier, @since, @thawed_at)

spec fn fits_together(cooked_at: Minute, stays: [Stay], since: Minute, thawed_at: Minute?) -> Bool {
  opaque

  // Each stay begins where the one before it ended.
  cooked_at == (stays.first()?.from else since)
    and (every at, stay in stays { stay.until == (stays.get(at + 1)?.from else since) })
    // The thawing clock starts at the end of the first stay in the freezer, and at no other time.
    and thawed_at == stays.first_where(stay => stay.place == :freezer)?.until
}

pub History is Json

// Where the soup was during one minute, or none if it hadn't been cooked yet.
pub spec fn History.place_at(self, minute: Int) -> Place? {
  if minute < @cooked_at { return none }
  @earlier.first_where(stay => minute < stay.until)?.place else @place
}

// How many of these minutes it spent in any of these places, counted one at a time.
pub spec fn History.time_in(self, places: [Place], from: Int, until: Int) -> Int {
  range_list(from, until).count(minute => @place_at(minute) is some(place) and places.has(place))
}

// This is the older record, or that with more moves added.
pub spec fn History.continues(self, older: History) -> Bool {
  @cooked_at == older.cooked_at
    and older.earlier.is_prefix_of(@earlier)
    and (@earlier.get(older.earlier.size)?.place else @place) == older.place
}

pub fn History.new(place: Place, cooked_at: Minute) -> History {
  claim result.cooked_at == cooked_at
  claim every minute: Minute {
    if minute >= cooked_at { result.place_at(minute) == place }
  }

  History { cooked_at, earlier: [], place, since: cooked_at, thawed_at: none }
}

// The stay that it's in now, up to this time. A device's clock can be set back, but a stay can't
// end before it began.
fn History.present(self, at: Minute) -> Stay {
  Stay { place: @place, from: @since, until: max(at, @since) }
}

pub fn History.moved(self, place: Place, at: Minute) -> History {
  claim result.place == place and result.cooked_at == @cooked_at
  claim result.continues(self)

  if place == @place { return self }

  ended = @present(at)
  until = ended.until
  History {
    cooked_at: @cooked_at,
    earlier: @earlier + [ended],
    place,
    since: until,
    thawed_at: if @place == :freezer and @thawed_at is none { until } else { @thawed_at },
  }
}

// When it came to the place that it was in before this one, or none if it has never moved.
pub fn History.previous_move(self) -> Minute? { @earlier.last()?.from }

// The same record, with its latest move made at an earlier time.
pub fn History.backdated(self, at: Minute) -> History {
  require @previous_move() is some(previous) and previous <= at <= @since
  claim result.place == @place and result.cooked_at == @cooked_at and result.since == at
  claim if at == @since { result == self }

  kept = @earlier[..@earlier.size - 1]
  earlier = kept + [Stay { ..@earlier[kept.size], until: at }]
  History {
    ..self,
    earlier,
    since: at,
    thawed_at: earlier.first_where(stay => stay.place == :freezer)?.until,
  }
}

// Soup that was moved in this very minute counts as where it was moved to.
pub fn History.was_frozen(self, at: Minute) -> Bool {
  claim result == (@place_at(at) == :freezer)
  claim if @since <= at { result == (@place == :freezer) }

  @cooked_at <= at
    and (@earlier.first_where(stay => at < stay.until)?.place else @place) == :freezer
}

// Some minutes that a clock jumped over, and that never really passed.
data Jump { from: Minute, length: Size }

fn Jump.taken_from(self, at: Minute) -> Minute { min(at, max(@from, at - @length)) }

fn Stay.without(self, jump: Jump) -> Stay {
  Stay { place: @place, from: jump.taken_from(@from), until: jump.taken_from(@until) }
}

fn History.without(self, jump: Jump) -> History {
  claim result.place == @place and result.cooked_at == jump.taken_from(@cooked_at)

  proof shortened_stays_add_up(self, jump, @earlier.size)
  History {
    cooked_at: jump.taken_from(@cooked_at),
    earlier: @earlier.map(stay => stay.without(jump)),
    place: @place,
    since: jump.taken_from(@since),
    thawed_at: @thawed_at.map(it => jump.taken_from(it)),
  }
}

// What this record may really be, if the clock that dated it has turned out to be `fast` minutes
// fast. Any date after now goes back by that much. If it has earlier dates too, nothing says when
// the clock jumped, so there's a second record that keeps all it says up to now.
pub fn History.pulled_back(self, now: Minute, fast: Size) -> List<History> {
  claim every past in result { past.place == @place }
  claim any past in result { past.cooked_at == redated(@cooked_at, now, fast) }
  claim if @since <= now + fast {
    every past in result { past.since <= now }
  }

  proof stays_are_in_order(self, @earlier.size)
  if @cooked_at > now { return [@without(Jump { from: 0, length: fast })] }
  if @since <= now { return [self] }

  first_wrong = @earlier.first_where(stay => stay.until > now)?.until else @since
  [
    @without(Jump { from: now, length: fast }),
    @without(Jump { from: max(0, first_wrong - fast), length: fast }),
  ]
}

// Some of the places, as a clock sees them.
type Zone = on_stove | in_fridge | in_freezer | out_of_freezer

// Soup thaws in the fridge, so a cut reaches both alike.
table includes(zone: Zone, place: Place) -> Bool {
  :on_stove       | :stove                        => true
  :in_fridge      | :fridge or :thawing           => true
  :in_freezer     | :freezer                      => true
  :out_of_freezer | :stove or :fridge or :thawing => true
  _               | _                             => false
}

fn Stay.minutes_in(self, zone: Zone, from: Int, until: Int) -> Int {
  (first, last) = (max(@from, from), min(@until, until))
  if includes(zone, @place) and first < last { last - first } else { 0 }
}

fn History.minutes_in(self, zone: Zone, from: Int, until: Minute) -> Int {
  claim never panics

  proof sum_le(@earlier, stay => stay.minutes_in(zone, from, until), stay => stay.until - stay.from)
  @earlier.sum(stay => stay.minutes_in(zone, from, until))
    + @present(until).minutes_in(zone, from, until)
}

// When frozen soup would start to count as thawing, if this spell lasted that long.
fn History.softens_at(self, spell: Spell, limits: Limits) -> Int {
  max(spell.from + limits.freezer_holds_hours * hour, @cooked_at)
}

// What one spell without power has put on a limit's clock.
fn History.cut_clock(self, limit: Limit, spell: Spell, limits: Limits, at: Minute) -> Int {
  if spell.until <= @cooked_at { return 0 }
  until = min(spell.until, at)
  match limit {
    :fridge_cut => @minutes_in(:in_fridge, spell.from, until)
    :freezer_cut => @minutes_in(:in_freezer, spell.from, until)
    :thawed => {
      softens_at = @softens_at(spell, limits)
      if @minutes_in(:in_freezer, softens_at, until) > 0 { at - softens_at } else { 0 }
    }
    else => 0
  }
}

// What a limit's clock would read if the power had never gone.
fn History.plain_clock(self, limit: Limit, at: Minute) -> Int {
  match limit {
    :stove => @minutes_in(:on_stove, @cooked_at, at)
    :unfrozen => @minutes_in(:out_of_freezer, @cooked_at, at)
    :thawed => max(0, at - (@thawed_at else at))
    :age => max(0, at - @cooked_at)
    :fridge_cut | :freezer_cut => 0
  }
}

// The minutes that count against a limit at this time, if the soup stays where it is until then.
pub fn History.clock(self, limit: Limit, conditions: Conditions, at: Minute) -> Int {
  spec plain = @plain_clock(limit, at)
  claim result >= plain
  claim every spell in conditions.spells {
    result >= @cut_clock(limit, spell, conditions.limits, at)
  }

  claim result == plain
    or any spell in conditions.spells { result == @cut_clock(limit, spell, conditions.limits, at) }

  var worst = @plain_clock(limit, at)
  if limit is :stove | :unfrozen | :age { return worst }
  for spell in conditions.spells {
    worst = max(worst, @cut_clock(limit, spell, conditions.limits, at))
  }

  worst
}
