// What an offcut is worth to an order book, as the player is shown it.
//
// An open order is worth its fee, times the chance of getting each panel that it lacks. These
// values go by where each panel would lie. Ama doesn't play by them, but by rough_valuation.stet.
import ./cloth { Piece }
import ./fitting { CutCount, Place, most_cuts, sides_to_cut }
import ./game { Game }
import ./layout
import ./orders { Need, Tailor }
import ./planning { is_sound_place, leaves_room, rest_of_order }

// Worth is counted in hundredths of a coin.
pub const cents_per_coin = 100

// A rough guess at the chance, in percent, of getting a panel that's this many cuts away. Each cut
// gives the other tailor a turn in which to spoil it.
table chance(cuts: CutCount) -> Int {
  0 => 80
  1 => 65
  2 => 45
  3 => 35
  4 => 30
}

pub fn reduced(cents: Int, cuts: CutCount) -> Int { cents * chance(cuts) / 100 }

// One use for an offcut: the panel that it could give, how many cuts away that is, and the worth.
pub data Appraisal { need: Need, cuts: CutCount, cents: Int }

// Returns none if the offcut can't give any panel that the tailor wants.
pub fn best_use(state: Game, piece: Piece, tailor: Tailor) -> Appraisal? {
  uses_for(state, piece, tailor).max_by(appraisal => appraisal.cents)
}

pub fn uses_for(state: Game, piece: Piece, tailor: Tailor) -> List<Appraisal> {
  state.wanted.filter(need => need.tailor == tailor).filter_map(need => use_for(state, piece, need))
}

// Values an offcut for one panel, or returns none if it has no use for it.
fn use_for(state: Game, piece: Piece, need: Need) -> Appraisal? {
  claim is_cuts_away(state, piece, need, result?.cuts)
  claim if result is some(use) { use.need == need }

  places = nearest_places(state, piece, need)
  cuts = try places.first()?.cuts
  Appraisal { need, cuts, cents: shown_worth(state, need, places) }
}

// Like `use_for`, for when only the count of cuts is wanted.
pub fn cuts_away(state: Game, piece: Piece, need: Need) -> CutCount? {
  claim is_cuts_away(state, piece, need, result)

  nearest_places(state, piece, need).first()?.cuts
}

// An offcut is never counted on for a panel that it can't give without losing the order. No place
// that keeps the order is overlooked, and none is fewer cuts away.
spec fn is_cuts_away(state: Game, piece: Piece, need: Need, count: CutCount?) -> Bool {
  is_there = count is none or any place: Piece {
    is_sound_place(state, place, piece, need) and count == sides_to_cut(place, piece)
  }

  is_there and every place: Piece {
    if is_sound_place(state, place, piece, need) {
      count is some(cuts) and cuts <= sides_to_cut(place, piece)
    }
  }
}

// Of the panel's places in this offcut that keep its order, lists those that take the fewest cuts.
fn nearest_places(state: Game, piece: Piece, need: Need) -> List<Place> {
  claim is_cuts_away(state, piece, need, result.first()?.cuts)

  places = fitting.places_in(state.deal.print, piece, need.panel.shape)
  prove every rect: Piece {
    if is_sound_place(state, rect, piece, need) {
      places.has(Place { rect, cuts: sides_to_cut(rect, piece) })
    }
  }

  for cuts in 0..most_cuts + 1 {
    invariant every place in places {
      place.cuts >= cuts or not leaves_room(state, place.rect, need)
    }

    nearest = places.filter(place => place.cuts == cuts and leaves_room(state, place.rect, need))
    if not nearest.is_empty() { return nearest }
  }

  []
}

// Values the order that `need` belongs to, given that this panel comes from the best of these
// places, and each other panel from cloth that's clear of it. Two of those may share cloth.
fn shown_worth(state: Game, need: Need, places: [Place]) -> Int {
  proved require not places.is_empty()

  fee = need.panel.garment.fee * cents_per_coin
  var worths = places.map(place => reduced(fee, place.cuts))
  for panel in rest_of_order(state, need) {
    sources =
      state.bolt.offcuts.flat_map(piece => fitting.places_in(state.deal.print, piece, panel.shape))
    for at, place in places {
      cuts = shown_cuts_beside(sources, place.rect) else panic("the place leaves room for the rest")
      worths[at] = reduced(worths[at], cuts)
    }
  }

  worths.max() else panic("there's a worth for each place")
}

// Returns the fewest cuts that would free one of these places, of those that are clear of `taken`.
fn shown_cuts_beside(places: [Place], taken: Piece) -> CutCount? {
  var fewest: CutCount? = none
  for place in places {
    if layout.are_apart(place.rect, taken) { fewest = fitting.fewer(fewest, place.cuts) }
  }

  fewest
}
