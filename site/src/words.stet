// What the harbor board says.
import ./rules/commission { Commission, Term }
import ./rules/logbook { Standing }
import ./rules/score { Score, Seal }
import ./rules/survey { Survey }
import ./rules/voyage { Rank, Total, points_for }

pub table brief(commission: Commission) -> Str {
  :crescent     => "The fleet needs shelter. Curl one island round a deep bay."
  :ring         => "The oyster farmers want still water. Close one island round a lagoon."
  :three_islets => "Three families won't share a beach. Raise an islet for each."
  :serpent      => "The wind blows both ways. Wind one island round two deep bays."
  :spectacles   => "One pool is for salt and one for bathing. Close one island round both."
  :twins        => "The channel needs a light on each hand. Raise two islands."
  :two_atolls   => "The pearl divers have fallen out. Give them two islands and two lagoons."
  :trefoil      => "Three fleets won't share an anchorage. Stretch out three long arms."
  :compass_rose => "The admiral wants a harbor for every wind. Stretch out four long arms."
}

pub fn term_label(term: Term, commission: Commission) -> Text {
  match term {
    :islands => commission.islands.with_noun("island", "islands")
    :lagoons if commission.lagoons == 0 => "No lagoon"
    :lagoons => commission.lagoons.with_noun("lagoon", "lagoons")
    :bays => (commission.bays else 0).with_noun("deep bay", "deep bays")
    :fair_shares => "Fair shares"
    :wide_lagoons => "No puddles"
    :no_copy => "Not a copy"
  }
}

// How many there are, for the terms that count something.
pub fn count_found(term: Term, commission: Commission, found: Survey) -> Int? {
  match term {
    :islands => found.islands.size
    :lagoons => found.lagoons.size
    :bays => commission.deep_bays(found).size
    else => none
  }
}

pub fn refusal(term: Term, commission: Commission, found: Survey) -> Text {
  if found.area == 0 {
    return "There's no dry land yet. Sweep the jet across your water."
  }

  match term {
    :islands if found.islands.size > commission.islands =>
      "Too many islands. Join them with sand, or dredge the strays away."
    :islands => "Too few islands. Spray another, or dredge a channel."
    :lagoons if found.lagoons.size > commission.lagoons =>
      "Too many lagoons. Fill one in, or open it to the sea."
    :lagoons => "Too few lagoons. A lagoon needs dry land all the way round."
    :bays if commission.deep_bays(found).size > (commission.bays else 0) =>
      "Too many deep bays. Fill one in."
    :bays => "Too few deep bays. Draw the arms out further, or dredge between them."
    :fair_shares => "The shares aren't fair. No island may be over three times the size of another."
    :wide_lagoons => "That's a puddle. A lagoon has to be at least a twelfth the size of your land."
    :no_copy => "That's too like the model, whole or in pieces. Give your land a shape of its own."
  }
}

pub fn headline(score: Score) -> Text {
  if score.surplus() == 0 { return "Just as big!" }
  miss = percent(score.per_mille().abs())
  if score.surplus() > 0 { "{miss} over" } else { "{miss} short" }
}

pub fn percent(per_mille: Size) -> Text { "{per_mille / 10}.{per_mille % 10}%" }

pub fn signed_percent(per_mille: Int) -> Text { sign(per_mille) + percent(per_mille.abs()) }

pub fn sign(number: Int) -> Str {
  if number > 0 { "+" } else if number < 0 { "−" } else { "" }
}

pub table award(seal: Seal?) -> Str {
  some(:gold)   => "Gold seal. You're within 2%, and the board is astonished."
  some(:silver) => "Silver seal. Come within 2% for gold."
  some(:bronze) => "Bronze seal. Come within 6% for silver."
  none          => "No seal this time. Come within 12% for bronze."
}

pub fn points(count: Int) -> Text { count.with_noun("point", "points") }

// Said after a later try at a chart in free play.
pub const free_practice = "This was practice. Only your first try at a chart is logged."

// Said from the start of a leg.
pub table warning(standing: Standing) -> Str? {
  :first_try       => none
  :chart_was_tried => "This leg is practice, and earns 0 points. You've already had a score on its chart."
  :leg_was_scored  => "This try is practice. The leg was finished first in another tab."
  :out_of_turn     => "This try can't earn points, since an earlier leg has gone from the logbook."
}

// Said once a leg has been poured.
pub fn earnings(standing: Standing, score: Score) -> Text {
  match standing {
    :first_try => "This leg earns {points(points_for(score))}."
    :chart_was_tried => "This was practice, and earns 0 points."
    :leg_was_scored => "This was practice. The leg keeps the points that it had."
    :out_of_turn => "This earns no points. The voyage goes on at its first unscored leg."
  }
}

pub fn outcome(mine: Total, theirs: Total) -> Text {
  if mine == theirs { return "It's a tie, at {points(mine)} each." }
  if mine > theirs {
    "You won by {points(mine - theirs)}. Your friend had {theirs}."
  } else {
    "You lost by {points(theirs - mine)}. Your friend won with {theirs}."
  }
}

pub fn promotion(rank: Rank) -> Text {
  next = Rank.all.last_where(other => other.from > rank.from) else return "There's no higher rank."
  "{next.title} takes {points(next.from)}."
}

expect Rank.all.map(rank => promotion(rank)) == [
  "There's no higher rank.",
  "Admiral takes 576 points.",
  "Captain takes 528 points.",
  "Mate takes 456 points.",
]

expect headline(Score { model_area: 2000, built_area: 2000 }) == "Just as big!"
expect headline(Score { model_area: 2000, built_area: 1999 }) == "0.1% short"
