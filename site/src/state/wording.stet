// Why a change was refused, or what it cost, in words for the estimator.
import ../editing/typed_lengths { Mistake }
import ../rules/parts { Refusal, max_side, min_side, min_tread }
import ../rules/pattern { max_repeat }
import ../rules/piece_limit { max_pieces }
import ../rules/plan { Plan, max_parts }
import ../rules/units { Units }

pub fn explain(refusal: Refusal, units: Units) -> Text {
  match refusal {
    :off_the_sheet => "That's off the edge of the paper."
    :too_small => "Each side has to be at least {units.length_text(min_side)}."
    :too_large => "A side can't be over {units.length_text(max_side)}."
    :shallow_steps => "Each step has to be at least {units.length_text(min_tread)} deep."
    :overlap(name) => "That would overlap “{name}”."
    :opens_into(name) => "That would open it into “{name}”."
    :plan_full => "A plan can have {max_parts} each of areas, seams and walkways."
    :too_many_pieces => "That would make over {max_pieces.with_commas()} pieces, with the pile running one way or the other."
    :no_floor => "A seam needs floor on both sides."
    :no_wall => "A doorway goes in a wall: a narrow gap between two rooms."
    :no_length => "Drag from one end of the walkway to the other."
    :no_name => "A name can't be blank."
    :repeat_out_of_range =>
      "A repeat can be from {units.length_text(0)} to {units.length_text(max_repeat(units))}."
    :repeat_not_whole(is_half_drop) => {
      advice = if is_half_drop {
        "Enter a multiple of a half drop as a straight match, with an even multiple across."
      } else {
        "Type a multiple of it, such as 9 for 4.5."
      }

      "A repeat has to be whole {units.small_name()}, since a rounded one would drift. {advice}"
    }
    :drop_without_repeats => "A half drop needs a repeat both along and across."
    :odd_drop =>
      "A half drop needs an even repeat along, so that half of it is whole {units.small_name()}."
    :roll_too_narrow(least) => "A repeat across, twice the trim and the tallest riser would need a roll that's {units.length_text(least)} wide."
    :piles_differ(name, pile, other_name, other_pile) => "Joined floor needs one pile, so that seams match. “{name}” would run {pile.name}, and “{other_name}” {other_pile.name}."
    :doorway_with_pile => "A doorway can't have a pile of its own."
    :unknown_pile(name) => "The pile of “{name}” has to be north, south, east or west."
  }
}

// `present` is the length that the field has now, which shows how to write one.
pub fn explain_mistake(mistake: Mistake, plan: Plan, present: Int) -> Text {
  units = plan.units
  match mistake {
    :unreadable => "Write it like {units.length_text(present)}."
    :out_of_range(least, most) =>
      "It can be from {units.length_text(least)} to {units.length_text(most)}."
    :repeat_not_whole => explain(:repeat_not_whole(plan.pattern.is_half_drop), units)
    :rounds_to_zero(bare) => {
      // It was probably typed in the wrong unit.
      problem = "That would round to {units.length_text(0)}."
      if bare == :small { "{problem} A bare number here is {units.small_name()}." } else { problem }
    }
  }
}

pub fn left_unchanged(field: Str, reason: Str) -> Text { "“{field}” wasn't changed. {reason}" }

pub fn lost_seams(count: Int) -> Text {
  them = if count == 1 { "it" } else { "them" }
  "That removed {count.with_noun("seam", "seams")}, which had no floor left. Undo brings {them} back."
}

pub fn turned_too(count: Int) -> Text {
  others = count.with_noun("other room or closet", "other rooms and closets")
  "That also changed {others}, since joined floor runs one way."
}
