// The shapes that the harbor board orders, and the terms that it holds each one to.
import json { Json }
import ./regions { Region }
import ./survey { Survey }

// `bays` is none if the board doesn't mind how many deep bays there are.
pub table Commission | title: Str     | islands: Int | lagoons: Int | bays: Int? {
  crescent           | "Crescent"     | 1            | 0            | 1
  ring               | "Ring"         | 1            | 1            | none
  three_islets       | "Three islets" | 3            | 0            | none
  serpent            | "Serpent"      | 1            | 0            | 2
  spectacles         | "Spectacles"   | 1            | 2            | none
  twins              | "Twins"        | 2            | 0            | none
  two_atolls         | "Two atolls"   | 2            | 2            | none
  trefoil            | "Trefoil"      | 1            | 0            | 3
  compass_rose       | "Compass rose" | 1            | 0            | 4
}

pub Commission is Json

// Every chart's island and every voyage's legs were chosen by these. Links and logbooks name both
// by number, so a new commission mustn't be added here.
pub const first_eight: [Commission; 8] = [
  :crescent, :ring, :three_islets, :serpent, :spectacles, :twins, :two_atolls, :compass_rose,
]

pub fn Commission.next(self) -> Commission { Commission.all[(Int(self) + 1) % Commission.all.size] }

// Without `fair_shares` and `wide_lagoons`, a speck would pass for an islet and a pinhole for a
// lagoon. Both go by proportion, so neither hints at the size that's wanted.
pub type Term = islands | lagoons | bays | fair_shares | wide_lagoons | no_copy

const largest_to_smallest = 3
const land_per_lagoon_cell = 12
const land_per_bay_cell = 4

// A lone bay has to be a quarter the size of the land to count, and several share that between
// them.
pub fn Commission.deep_bays(self, found: Survey) -> List<Region> {
  claim if @bays is some(count) {
    result == found.bays.filter(bay => 4 * count * bay.size >= found.area)
  } else {
    result == []
  }

  ordered = @bays else return []
  found.bays.filter(bay => bay.size * ordered * land_per_bay_cell >= found.area)
}

// In the order that they're checked.
pub fn Commission.terms(self) -> List<Term> {
  var terms: List<Term> = [:islands, :lagoons]
  if @bays is not none { terms.push(:bays) }
  if @islands > 1 { terms.push(:fair_shares) }
  if @lagoons > 0 { terms.push(:wide_lagoons) }
  terms.push(:no_copy)
  terms
}

pub fn Commission.is_met(self, term: Term, found: Survey, is_copy: Bool) -> Bool {
  claim result != @is_broken(term, found, is_copy)

  match term {
    :islands => found.islands.size == @islands
    :lagoons => found.lagoons.size == @lagoons
    :bays => @bays is none or @bays == @deep_bays(found).size
    :fair_shares => found.islands.all(island => {
      found.islands.all(other => other.size <= island.size * largest_to_smallest)
    })
    :wide_lagoons => found.lagoons.all(lagoon => lagoon.size * land_per_lagoon_cell >= found.area)
    :no_copy => not is_copy
  }
}

// The terms as README.md gives them, each of which binds every commission. This has figures of its
// own and doesn't ask `terms`, so that a slip in the code above can't change both.
pub spec fn Commission.is_broken(self, term: Term, found: Survey, is_copy: Bool) -> Bool {
  match term {
    :islands => found.islands.size != @islands
    :lagoons => found.lagoons.size != @lagoons
    :bays =>
      @bays is some(count) and found.bays.count(bay => 4 * count * bay.size >= found.area) != count
    :fair_shares => any large in found.islands {
      any small in found.islands { large.size > 3 * small.size }
    }
    :wide_lagoons => any lagoon in found.lagoons { 12 * lagoon.size < found.area }
    :no_copy => is_copy
  }
}

pub fn Commission.unmet_terms(self, found: Survey, is_copy: Bool) -> List<Term> {
  claim every term in result { @is_broken(term, found, is_copy) }

  // A broken term goes unlisted only while the islands or lagoons are wrong anyway.
  claim every term: Term {
    if @is_broken(term, found, is_copy) {
      result.has(term) or result.has(:islands) or result.has(:lagoons)
    }
  }

  claim every term: Term {
    result.has(term) == (@terms().has(term) and not @is_met(term, found, is_copy))
  }

  @terms().filter(term => not @is_met(term, found, is_copy))
}
